import ./folders { Folder, Priority }
import ./helpers { id_of }
import ./practice
import ./shift { Shift }
import ./time_text { clock_text }
import ./trove { Stage }

test "the deadlines are the owner's" {
  expect for_full_size().map(it => "{it.reporter.name} {clock_text(it.due)}") == [
    "Inês Mon 23:30", "Moussa Mon 17:00", "Katrin Mon 22:30", "Lucía Mon 19:00", "Tom Tue 01:00",
  ]
  expect for_practice().map(it => clock_text(it.due))
    == ["Mon 08:10", "Mon 08:05", "Mon 08:12", "Mon 08:20", "Mon 08:30"]
}

test "being ready at the very minute is on time, and an “at least” can only be late or unknown" {
  at_ten = for_practice()[0]
  answers: List<Readiness> = [
    :now,
    :about(7, skipped: 0),
    :about(8, skipped: 0),
    :at_least(7, skipped: 0),
    :at_least(8, skipped: 0),
    :unstaffed(:scan),
  ]
  expect answers.map(ready => at_ten.standing(ready, 3))
    == [:on_course, :on_course, :late, :too_soon, :late, :late]
}

type Step = work(u8) | promote(u8, Priority) | retry | skip(u8) | put_back(u8) | move(u8, Stage)
type Steps = List<Step> where it.size <= 20

fn steer(edit run: Shift, step: Step) {
  match step {
    :work(_) => {}
    :promote(pick, priority) => run.set_priority(Folder.all[pick % 5], priority)
    :retry => for id in run.pile.failures() { run.retry(id) }
    :skip(pick) => run.skip(run.pile.known()[Int(pick) % run.pile.known().size])
    :put_back(pick) => run.put_back(Int(pick) % run.pile.progress.size)
    :move(pick, stage) => run.workers[pick % 12].stage = stage
  }
}

// The twin has no deadlines. It goes a minute at a time, and the test notes what each search says.
test "a filing is what the search said at that minute, however the run is steered or sped up" (
  steps: Steps,
) {
  set_time_limit(120s)
  var run = Shift(practice.trove(), deadlines: for_practice()), twin = Shift(practice.trove())
  var noted = Map<Text, (Answer, Standing)>()
  for step in steps {
    steer(edit run, step)
    steer(edit twin, step)
    minutes = if step is :work(count) { Int(count % 12) } else { 0 }
    run.advance(minutes)
    for _ in 0..minutes {
      if not twin.is_anyone_busy() { break }
      twin.advance(1)
      for reporter in reporters.all.filter(it => it.due_in_practice == twin.minute) {
        is_met = twin.pile.known_in(reporter.search.scope())
          .all(id => twin.pile.status(id) is not :waiting(_))
        noted[reporter.name] =
          (search.answer(twin.pile, reporter.search), if is_met { :met } else { :missed })
      }
    }

    expect run.pile == twin.pile and run.minute == twin.minute
    for deadline in run.deadlines {
      expect deadline.filed.map(given => (copy given, deadline.standing(:now, run.minute)))
        == noted.get(deadline.reporter.name)
    }
  }
}

test "a reporter doesn't wait for a skipped file, and files it as unread" {
  var run = Shift(practice.trove(), deadlines: for_practice())
  run.skip(id_of(run.pile, "voss.mbox"))
  expect run.promotable([:chairman, :finance]) == [:finance]

  // A retry keeps the clock going until Katrin's deadline.
  run.advance(8)
  run.retry(id_of(run.pile, "private.zip"))
  run.advance(4)
  katrin = run.deadlines[2]
  expect katrin.standing(:only_skipped(1), run.minute) == :met
    and not run.pile.is_complete(:chairman)
  expect katrin.filed?.tally.unread == 1
}
