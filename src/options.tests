test "a share is met exactly at its fraction" {
  expect Share(2, 3).is_met(2, 3) and not Share(2, 3).is_met(666_666, 1_000_000)
  expect Share(7, 100).is_met(7, 100)  // In floats, 0.07 * 100 is more than 7.
  expect Share(0, 1).is_met(0, 9) and not Share(1, 1).is_met(8, 9)
}

test "the largest numbers don't overflow" {
  share = Share(4_294_967_294, 4_294_967_295)
  expect share.is_met(Int.max_value(), Int.max_value())
  expect not share.is_met(Int.max_value() / 2, Int.max_value())
}

test "a share is from 0 to 1" {
  (part, whole) = each((-1, 2), (3, 2), (0, 0), (-1, -2), (1, 4_294_967_296))
  expect Share(part, whole) fails InvalidShare { .. }
}

test "a refused share says what's allowed" {
  expect "{InvalidShare { part: 3, whole: 2 }}"
    == "3/2 isn't a share: it must be from 0 to 1, with a whole of 1 to 4294967295"
}

test "the allowance is 0 by default, and never negative" {
  expect Options {}.allowance == 0
  expect Allowance.of(-1) is none and Allowance.of(Int.max_value()) is not none
}

test "the least link size is 1 by default, and never less" {
  expect Options {}.least_link_size == 1
  expect LinkSize.of(each(0, -1, Int.min_value())) is none
  expect LinkSize.of(1) is not none and LinkSize.of(Int.max_value()) is not none
}

// The model and the claims take the shares from the options, so neither would notice a wrong
// default.
test "each share is a half by default" {
  expect Options {}
    == Options { old_share: Share(1, 2), new_share: Share(1, 2), link_share: Share(1, 2) }
}
