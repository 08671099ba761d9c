import ./samples { read_amount }

test "an amount is never rounded" (resource: Resource, units: u32) {
  expect read_amount(resource, amount(resource, units)) == units
}

test "nor is any amount up to 20Gi or 20 cores" {
  resource = each(Resource.all)
  for units in 0..=20_480 {
    expect read_amount(resource, amount(resource, units)) == units
  }
}
