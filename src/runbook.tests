import ./samples { one_service, plan_of }
import ./snapshot

test "the runbook has what is left to do, and each wave's steps and worst case" {
  // These are queue-1, queue-2 and web-1 of the example.
  rehearsed = plan_of(samples.example().plan.cluster.value, [(10, 1), (11, 3), (3, 3)])
  expect text(rehearsed, Set.of([2, 0])) == """
    DRAIN RUNBOOK: 3 moves in 2 waves

    Machines to empty:
      ash: NOT EMPTIED, and still has db-1
      cedar: NOT EMPTIED, and still has db-2, web-3

    {instructions}

    WAVE 1 OF 2

      Move queue-1 from ash to birch:
        [ ] Stop queue-1 on ash, and wait until it's gone.
        [ ] Start queue-1 on birch, and wait until it's running.

      Move web-1 from ash to elm:
        [ ] Start web-1 on elm, and wait until it's running.
        [ ] Stop web-1 on ash, and wait until it's gone.

      At worst, during this wave:
        birch uses 10.5Gi of 16Gi memory and 4 of 8 CPU
        elm uses 9Gi of 16Gi memory and 3.5 of 8 CPU
        queue has 1 running, with 1 required
        web has 4 running, with 4 required

    WAVE 2 OF 2

      Move queue-2 from cedar to elm:
        [ ] Stop queue-2 on cedar, and wait until it's gone.
        [ ] Start queue-2 on elm, and wait until it's running.

      At worst, during this wave:
        elm uses 10.5Gi of 16Gi memory and 4 of 8 CPU
        queue has 1 running, with 1 required

    """
}

test "a machine that's used again on the way isn't called empty until that's over" {
  runbook = text(plan_of(one_service([0]), [(0, 1), (0, 0), (0, 2)]), Set.of([0, 3]))
  expect runbook.contains("m0: empty after wave 3") and runbook.contains("m3: empty already")
  expect runbook.count("is empty.") == 1
  expect runbook.ends_with("When this wave is over, m0 is empty.\n")
}

test "a machine that's emptied and then filled isn't called empty" {
  runbook = text(plan_of(one_service([0]), [(0, 1), (0, 0)]), Set.of([0]))
  expect runbook.contains("m0: NOT EMPTIED, and still has w0") and not runbook.contains("is empty")
}

test "a plan with no moves and no marks has no steps" {
  expect text(plan_of(one_service([0]), []), Set())
    == "DRAIN RUNBOOK: 0 moves in 0 waves\n\n{instructions}\n"
}

test "short services are listed just before the instructions, in the snapshot's order" {
  loaded = snapshot.parse(samples.edited_example(without: ["web-4", "api-3"]))

  // These take web-1 to elm, and web-3 to fir.
  runbook = text(plan_of(loaded.plan.cluster.value, [(3, 3), (5, 4)]), loaded.draining)
  expect runbook.starts_with("""
    DRAIN RUNBOOK: 2 moves in 1 wave

    Machines to empty:
      ash: NOT EMPTIED, and still has db-1, queue-1
      cedar: NOT EMPTIED, and still has db-2, queue-2

    Already below strength:
      web has 3 running, with 4 required
      api has 2 running, with 3 required

    {instructions}
    """)
  expect runbook.ends_with(" CPU\n    web has 3 running, with 4 required\n")
}

test "a service with no workloads is listed, and loosens nothing for another" {
  mail = `"services": [{"name": "mail", "required": 2, "handover": "start_first"},`
  loaded =
    snapshot.parse(samples.edited_example([(`"services": [`, mail), (`, "drain": true`, "")]))
  expect text(loaded.plan, loaded.draining) == """
    DRAIN RUNBOOK: 0 moves in 0 waves

    Already below strength:
      mail has 0 running, with 2 required

    {instructions}

    """

  // These take queue-1 to elm, and queue-2 to fir.
  rehearsed = plan_of(loaded.plan.cluster.value, [(10, 3), (11, 4)])
  expect rehearsed.moves.map(move => move.wave) == [0, 1]
}
