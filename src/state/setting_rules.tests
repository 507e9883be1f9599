test "only the gamer sets their costs, and only as they ask" {
  expect broken_rule("bo", state => state.costs.put("ann", Private("ann", default_costs)))
    == "only the gamer sets their costs"

  expect_needs(:set_costs(two_switches), "the costs are set only as the gamer asks", state => {
    state.costs.put("ann", Private("ann", two_switches))
  })
}

test "only the gamer sets their helpers, though one may leave" {
  rule = "only the gamer sets their helpers, though one may leave"
  expect broken_rule("cy", state => state.helpers.put(("ann", "cy"), Moment.epoch())) == rule
  expect broken_rule("cy", state => state.helpers.remove(("ann", "bo"))) == rule
  expect broken_rule("bo", state => state.remove_helper("ann", "bo")) == ""
}

test "only the gamer sets their pace, and only as they ask" {
  expect broken_rule("bo", state => {
    state.decide(:set_pace(slow_pace))
    set_pace(edit state, slow_pace)
  }) == "only the gamer sets their pace"

  expect_needs(:set_pace(slow_pace), "the pace is set only as the gamer asks", state => {
    set_pace(edit state, slow_pace)
  })
}

test "a helper's offers go with them" {
  expect broken_rule("ann", state => state.remove_helper("ann", "bo")) == ""
  expect broken_rule("ann", state => state.helpers.remove(("ann", "di"))) == ""
  expect broken_rule(each("ann", "bo"), state => state.helpers.remove(("ann", "bo")))
    == "a helper's offers go with them"
}

test "a helper is added only as the gamer asks" {
  expect_needs(:invite("cy"), "a helper is added only as the gamer asks", state => {
    state.helpers.put(("ann", "cy"), Moment.epoch())
  })
}
