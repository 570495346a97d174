import ./helpers { id_of }
import ./practice
import ./deadlines

test "the clock stops with the work, and a retry starts it again" {
  var shift = Shift(practice.trove())
  shift.advance(1000)
  expect shift.minute == 14 and Folder.all.all(folder => shift.pile.is_complete(folder))

  // The second try at the zip file takes 6 minutes, and then it and its memo are indexed together.
  shift.retry(id_of(shift.pile, "private.zip"))
  shift.advance(1000)
  expect shift.minute == 14 + 6 + 1
}

test "a faster speed does just what single steps do" {
  var at_once = Shift(practice.trove(), deadlines: deadlines.for_practice())
  at_once.set_priority(:panama_mail, :urgent)
  var stepped = copy at_once
  minutes = each(0, 2, 8, 40)
  at_once.advance(minutes)
  for _ in 0..minutes { stepped.advance(1) }
  expect at_once == stepped
}
