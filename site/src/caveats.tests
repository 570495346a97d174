fn unopened(files: Size) -> Tally {
  Tally {
    searchable: 0,
    failed: 0,
    skipped: 0,
    waiting: [files, 0, 0, 0],
    unopened: files,
    skipped_unopened: 0,
    unread: files,
  }
}

test "the sentence about what isn't known yet agrees with its number" {
  expect beyond(1, unopened(3)) == " About 1 more is expected here."
  expect beyond(1200, unopened(3)) == " About 1,200 more are expected here."
  expect beyond(0, unopened(1)) == " 1 unopened file may hold more."
  expect beyond(none, unopened(2)) == " 2 unopened files may hold more."
  expect beyond(0, unopened(0)) == ""
}
