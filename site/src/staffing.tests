import ./crew { starting_crew }
import ./forecast
import ./helpers { opening_minute, opening_shift, practice_pile }
import ./shift { Shift }
import ./folders { Folder }

fn headcounts(workers: [Worker]) -> List<Int> { Stage.all.map(stage => headcount(workers, stage)) }

test "the slowest stage has the most work for each worker, or has work and nobody" {
  pile = practice_pile()
  var workers = starting_crew()
  expect slowest(pile, workers, [30, 100, 60, 5]) == :scan
  expect time_at(:scan, pile, workers, [30, 100, 60, 5]) == 34
  workers.retain(worker => worker.stage != :index)
  expect slowest(pile, workers, [30, 100, 60, 5]) == :index
  expect slowest(pile, workers, [30, 100, 60, 0]) == :scan
}

test "a reinforcement comes from the stage with least to do, but not from its last worker" {
  var workers = starting_crew()
  for _ in 0..3 { reinforce(edit workers, :scan, [30, 100, 60, 5]) }
  expect headcounts(workers) == [2, 6, 3, 1]
}

test "balancing follows the work" {
  expect headcounts(balanced(starting_crew(), [0, 600, 300, 200])) == [1, 6, 3, 2]
}

test "balancing keeps every worker, staffs every stage, and is stable" (
  stages: [Stage; 12],
  work: [u16; 4],
) {
  var workers = starting_crew()
  for at, stage in stages { workers[at].stage = stage }
  minutes = work.map(amount => Int(amount))
  moved = balanced(workers, minutes)
  expect moved.map(worker => copy worker.name) == workers.map(worker => copy worker.name)
  expect headcounts(moved).all(count => count >= 1)
  expect balanced(moved, minutes) == moved
}

fn promised_finish(shift: Shift) -> Int {
  left = time_to_finish(shift.pile, shift.workers, forecast.of(shift.pile).minutes)
  shift.minute + (left else panic("every stage has a worker"))
}

// At the opening minute, these troves' promises run from 42 minutes early to 123 late. README.md
// has the spread over more troves, some of which are further out.
test "the finishing time is near the real one, and within ten minutes once all is opened" {
  set_time_limit(120s)
  var shift = opening_shift(each(1..=6))
  is_balanced = each(false, true)
  if is_balanced {
    shift.workers = balanced(shift.workers, forecast.of(shift.pile).minutes)
  }

  at_first = promised_finish(shift)
  while not crew.queue(shift.pile, :open).is_empty() { shift.advance(5) }
  (opened_at, once_opened) = (shift.minute, promised_finish(shift))
  shift.advance(10_000)

  real = shift.minute
  expect Folder.all.all(folder => shift.pile.is_complete(folder)) and opened_at < real - 60
  expect (at_first - real).abs() * 100
    <= (real - opening_minute) * if is_balanced { 20 } else { 15 }
  expect (once_opened - real).abs() <= 10
}

test "balancing trove 38 allows for the translating that's still in its unopened files" {
  set_time_limit(120s)
  var shift = opening_shift(38)
  shift.workers = balanced(shift.workers, forecast.of(shift.pile).minutes)
  expect headcounts(shift.workers) == [2, 4, 3, 3]
  expect promised_finish(shift) - opening_minute == 11 * 60 + 46
  shift.advance(10_000)
  expect shift.minute - opening_minute == 12 * 60 + 41
}
