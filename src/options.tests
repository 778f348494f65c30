test "a share is met exactly at its fraction" {
  expect Share(2, 3).is_met(2, 3) and not Share(2, 3).is_met(666_666, 1_000_000)
  expect Share(7, 100).is_met(7, 100)  // In floats, 0.07 * 100 is more than 7.
  expect Share(0, 1).is_met(0, 9) and not Share(1, 1).is_met(8, 9)
}

test "the largest numbers don't overflow" {
  share = Share(4_294_967_294, 4_294_967_295)
  expect share.is_met(Int.max_value(), Int.max_value())
  expect not share.is_met(Int.max_value() / 2, Int.max_value())
}

test "a share is from 0 to 1" {
  (part, whole) = each((-1, 2), (3, 2), (0, 0), (-1, -2), (1, 4_294_967_296))
  expect Share(part, whole) fails InvalidShare { .. }
}
