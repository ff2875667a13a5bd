fn written(text: Str) -> Written { Written.read(text) else panic("not a number") }

fn sum(a: Str, b: Str) -> F64 { written(a).plus(written(b)).double }

test "a sum is exact, however its numbers are spelled" {
  expect sum("100.1", "+200.2") == 300.3
  expect sum("1e15", "-999999999999999.9") == 0.1
  expect sum("5.", "-.5E+1") == 0.0
  expect sum("-1.e-3", "25e-00000000000000004") == 0.0015
  expect sum("1", "1e-99999999999999999999") == 1.0
  expect sum("0e99999999999999999999", "2") == 2.0
}

test "a number may have any count of digits" {
  zeros = "0".repeat(6000)
  expect sum("{zeros}1.5{zeros}1", "-.{zeros}1e6001") == 0.5
  expect sum("1{zeros}e-6000", "-1") == 0.0
}

test "two places are one point just if they're less than 1e-300 apart" {
  expect WrittenSpot {}.is_same_point(WrittenSpot { y: written("9e-301") })
  expect not WrittenSpot {}.is_same_point(WrittenSpot { y: written("1e-300") })
}
