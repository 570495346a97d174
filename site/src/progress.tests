import ./trove { Damage }

fn worked(take progress: Progress, document: Document, minutes: Int) -> Progress {
  for _ in 0..minutes { progress = progress.after_a_minute(document) }
  progress
}

test "a French scan of two pages is read for 4 minutes, translated for 2 and indexed for 1" {
  scan = Document { name: "a.tif", kind: :scan, language: :french, pages: 2 }
  start = Progress.start(scan)
  expect worked(start, scan, 3).status == :waiting(:scan)
  expect Stage.all.map(stage => worked(start, scan, 3).minutes_left(scan, stage)) == [0, 1, 2, 1]
  expect worked(start, scan, 4).status == :waiting(:translate)
  expect worked(start, scan, 6).status == :waiting(:index)
  expect worked(start, scan, 7).status == :searchable
}

test "a retry takes twice as long, and can succeed" {
  zip = Document { name: "a.zip", kind: :archive, damage: Damage { stage: :open, failures: 1 } }
  failed = worked(Progress.start(zip), zip, 50)
  expect failed.status == :failed(:open) and not failed.status.is_opened()
  expect worked(failed.after_retry(), zip, 5).status == :waiting(:open)
  expect worked(failed.after_retry(), zip, 6).status == :waiting(:index)
}

test "a file that has failed three times stays failed" {
  scan = Document { name: "a.tif", kind: :scan, damage: Damage { stage: :scan, failures: 99 } }
  var progress = Progress.start(scan)
  for tries in 1..=3 {
    progress = worked(progress.after_retry(), scan, 50)
    expect progress.can_retry() == (tries < 3)
  }

  expect progress.after_retry().status == :failed(:scan)
}

test "a file that's beyond repair takes one, two and three times as long, and then no more" {
  scan = Document { name: "a.tif", kind: :scan, damage: Damage { stage: :scan, failures: 99 } }
  var progress = Progress.start(scan), failed_at = List<Int>()
  for minute in 1..=50 {
    before = progress.failures
    progress = progress.after_retry().after_a_minute(scan)
    if progress.failures > before { failed_at.push(minute) }
  }

  expect failed_at == [2, 6, 12]
}
