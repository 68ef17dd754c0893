const x = input("x")
const y = input("y")

test "a formula prints with the parentheses that its meaning needs" {
  expect "{x.add(y).mul(x.sub(constant(-3)))}" == "(x + y) * (x - (-3))"
  expect "{x.sub(y).sub(x.sub(y.mul(y)))}" == "x - y - (x - y * y)"
  expect "{x.neg().neg().mul(y.abs())}" == "(-(-x)) * abs(y)"
}

test "a division prints with its rounding" {
  expect "{x.add(y).div(constant(2), :floor)}" == "floor_div(x + y, 2)"
  expect "{x.rem(y, :euclidean).min(y.max(x))}" == "min(euclid_rem(x, y), max(y, x))"
}

test "a constant can have any size" {
  expect "{big_constant(Integer.from_int(10).pow(40))}" == "1" + "0".repeat(40)
}
