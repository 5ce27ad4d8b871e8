import ./planner { SmallDemand, demand, small_demands }

fn overloads_of(demands: [Demand]) -> List<Overload> {
  overloads(planner.plan(demands, demands[0].legible.size))
}

test "two texts that each fit alone can be too much together" {
  expect overloads_of([demand(3, "####.."), demand(3, ".####.")])
    == [Overload { texts: [1, 0], available: [0, 1, 2, 3, 4], needed: 6 }]
}

test "an exact fit isn't an overload" {
  expect overloads_of([demand(3, "####.."), demand(3, ".#####")]).is_empty()
}

test "a text that can be read at another time isn't blamed" {
  expect overloads_of([demand(2, "######"), demand(3, "##....")])
    == [Overload { texts: [1], available: [0, 1], needed: 3 }]
}

test "separate stretches are separate overloads, even if they touch" {
  found = overloads_of([demand(3, "##...."), demand(2, "..###."), demand(2, "...##.")])
  expect found.map(it => (it.available.size, it.needed)) == [(2, 3), (3, 4)]
}

test "a text that's never legible has no frames available" {
  expect overloads_of([demand(2, "...")]) == [Overload { texts: [0], available: [], needed: 2 }]
}

test "overloads share no text, and lack just what the reader misses" (drawn: List<SmallDemand>) {
  plan = planner.plan(small_demands(drawn), 6)
  found = overloads(plan)
  texts = found.flat_map(it => it.texts)
  expect Set.of(texts).size == texts.size
  for overload in found {
    expect overload.needed - overload.available.size
      == overload.texts.sum(text => plan.schedule.shortfall(text))
  }
}
