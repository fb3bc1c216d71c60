test "a shape doesn't depend on its energy" {
  expect shape_change([1.0, 3.0], [2.0, 6.0]) == 0.0
  expect shape_change([1.0, 3.0], [2.0, 2.0]) == 0.25
  expect shape_change([1.0, 0.0], [0.0, 2.0]) == 1.0
  expect shape_change([0.0, 0.0], [0.0, 0.0]) is none
}
