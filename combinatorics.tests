test "a failure says what went wrong" {
  expect Overflow {}.text() == "there are more than 9223372036854775807 arrangements"
  expect OutOfRange { position: -1 }.text() == "position -1 is outside the cursor's bounds"
  expect BadRange { start: 3, end: 2 }.text() == "3 to 2 isn't a range within the cursor's bounds"
  expect BadShare { index: 4, count: 4 }.text() == "there is no share 4 of 4, counting from 0"
}
