test "any run of _Small, _US and numbers at the end is only a way of drawing a symbol" {
  name = each("R", "D_Zener", "Conn_01x02", "R_Small_Photo", "US", "4017")
  endings = each("", "_Small", "_US", "_007") + each("", "_Small", "_US", "_2") + each("", "_1")
  expect Symbol.of(name + endings).name == name
}

test "an ending other than _Small, _US or a number makes another symbol" {
  other = each("r", "R1", "R_", "R__1", "R_1a", "R_small", "R_us", "RSmall", "R_Small_", "R_US_X")
  expect Symbol.of(other) != Symbol.of("R")
}
