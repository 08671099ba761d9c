# Notes

## Open questions about the spec
- **What if the snapshot already breaks a rule?** It's refused, with the machine or service that's at fault, since no plan that starts there can keep the rules below. To rehearse with a service that's already short of copies, lower its `required` in the snapshot.
- **What does "keeping copies apart" cover?** Here, a service may ask that no two of its workloads share a machine, or that no two share a zone. There are no rules between different services.
- **May a workload's old and new copies share a zone, if its service is kept apart by zone?** Here they may, since they stand for one copy. Otherwise a service with a copy in every zone could never start first.

## What must always hold
1. No machine is ever over its memory or processor capacity, even while old and new copies both exist.
2. No wave takes a service below its required number of running copies.
3. Copies that have to be kept apart never meet, even for a moment.
4. Moves share a wave only if they're safe in whatever order they start and finish.
5. A move is refused only if it would break one of these rules, and a refused move changes nothing.
6. The runbook has exactly the moves that I rehearsed, and never calls a machine empty while something is on it or will be.
