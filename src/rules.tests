import ./helpers { good, missed }

fn too_light(attempt: Int, call: Int) -> Violation {
  Violation { attempt, call, rule: :minimum_weight }
}

fn extra_change(attempt: Int, call: Int) -> Violation {
  Violation { attempt, call, rule: :change_limit }
}

test "two changes are allowed, and each one after that is rejected" {
  expect violations([good([80, 81, 82])], 1).is_empty()
  expect violations([good([80, 81, 82, 83, 84])], 1) == [extra_change(0, 3), extra_change(0, 4)]
}

test "a change to the same weight still counts as a change" {
  expect violations([missed([80, 80, 80, 80])], 1) == [extra_change(0, 3)]
}

test "a missed weight may be repeated, but not lowered" {
  expect violations([missed([80]), missed([80]), good([80.001])], 2.5).is_empty()
  expect violations([missed([80]), good([79.999])], 2.5) == [too_light(1, 0)]
}

test "after a good lift, the weight rises by at least the step" {
  expect violations([good([80]), good([82.5]), good([85.1])], 2.5).is_empty()
  expect violations([good([80]), good([each(79, 80, 82.499)])], 2.5) == [too_light(1, 0)]
}

test "a later change doesn't excuse a call that was too light" {
  expect violations([good([80]), good([80, 82])], 1) == [too_light(1, 0)]
  expect violations([missed([80]), good([82, 79, 82])], 1) == [too_light(1, 1)]
}

test "the previous attempt's weight is its last change, which may have gone down" {
  expect violations([good([90, 80]), good([85, 81])], 1).is_empty()
  expect violations([missed([80, 90]), good([85])], 1) == [too_light(1, 0)]
}

test "one call can break both rules" {
  expect violations([good([80]), good([81, 82, 83, 70])], 1)
    == [extra_change(1, 3), too_light(1, 3)]
}
