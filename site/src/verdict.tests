test "the sentence about what isn't known yet agrees with its number" {
  expect beyond(1, 3) == " About 1 more is expected here."
  expect beyond(1200, 3) == " About 1,200 more are expected here."
  expect beyond(0, 1) == " 1 unopened file may hold more."
  expect beyond(none, 2) == " 2 unopened files may hold more."
  expect beyond(0, 0) == ""
}
