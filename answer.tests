test "a total says whether it's exact" {
  expect "{exactly(5)}" == "exactly 5"
  expect Total { low: 3, estimate: 5, high: 8 }.text() == "about 5 (3 to 8)"
  expect Total { low: 0, estimate: 0, high: 8 }.text() == "about 0 (0 to 8)"
  expect Total { low: 3, estimate: 8, high: 8 }.text() == "about 8 (3 to 8)"
}
