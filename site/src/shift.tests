import ./helpers { id_of, opening_shift }
import ./practice
import ./deadlines

test "the clock stops with the work, and a retry starts it again" {
  var shift = Shift(practice.trove())
  shift.advance(1000)
  expect shift.minute == 14 and Folder.all.all(folder => shift.pile.is_complete(folder))

  // The second try at the zip file takes 6 minutes, and then it and its memo are indexed together.
  shift.retry(id_of(shift.pile, "private.zip"))
  shift.advance(1000)
  expect shift.minute == 14 + 6 + 1
}

test "a faster speed does just what single steps do" {
  var at_once = Shift(practice.trove(), deadlines: deadlines.for_practice())
  at_once.set_priority(:panama_mail, :urgent)
  var stepped = copy at_once
  minutes = each(0, 2, 8, 40)
  at_once.advance(minutes)
  for _ in 0..minutes { stepped.advance(1) }
  expect at_once == stepped
}

test "a skipped file gets no work, whatever else is done, until it's put back" {
  var shift = Shift(practice.trove())
  contract = id_of(shift.pile, "contrato.tif")
  shift.advance(3)
  shift.skip(contract)

  // A second copy turns up in an urgent folder.
  shift.set_priority(:panama_mail, :urgent)
  shift.retry(contract)
  shift.advance(1000)
  expect shift.pile.priorities()[contract] == :urgent and not shift.is_anyone_busy()
  expect shift.pile.status(contract) == :skipped(:scan)
  expect Folder.all.filter(it => not shift.pile.is_complete(it)) == [:lisbon_files, :panama_mail]

  // It had had 3 of its 4 minutes of reading.
  shift.put_back(contract)
  shift.advance(1)
  expect shift.pile.status(contract) == :waiting(:translate)
}

test "skipping a file and putting it straight back changes nothing" {
  var shift = Shift(practice.trove(), deadlines: deadlines.for_practice())
  shift.advance(3)
  shift.retry(id_of(shift.pile, "private.zip"))
  shift.advance(each(0..12))
  for id in shift.pile.known() {
    var changed = copy shift
    changed.skip(id)
    expect (changed == shift) == shift.pile.status(id).is_settled()
    changed.put_back(id)
    expect changed == shift
  }
}

test "a full-size run ends without its skipped files, and loses nothing once they're put back" {
  set_time_limit(120s)
  var plain = opening_shift(1)
  var steered = copy plain
  skipped = crew.line(plain.pile).filter(id => id % 3 == 0)
  for id in skipped { steered.skip(id) }
  steered.advance(10_000)
  left = steered.pile.known().filter(id => not steered.pile.status(id).is_settled())
  expect left.sorted() == skipped.sorted()

  for id in skipped { steered.put_back(id) }
  steered.advance(10_000)
  plain.advance(10_000)
  expect steered.pile == plain.pile
}
