test "all of a hairline that's ignored is within 1e-10 radians of a border" {
  expect 0.5 * widest_hairline < 1e-10
}

test "a hairline may be a little longer than the 170 degrees that are promised" {
  expect tolerance / (0.5 * 170.0).to_radians().cos() < widest_hairline
  expect longest_hairline_degrees == 172.0
}
