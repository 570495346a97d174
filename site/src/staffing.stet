// How long the work will take with the workers where they are, and where they'd be of more use.
// In each function, `minutes` is the work that remains at each stage, in order.
import ./crew { Worker, headcount }
import ./forecast
import ./pile { Pile }
import ./progress { minutes_needed }
import ./trove { Stage }

// The time that a stage's own workers need. It's none if there's work and nobody to do it.
pub fn time_at(stage: Stage, workers: [Worker], minutes: [Int]) -> Int? {
  claim (result is none) == (minutes[stage.step] != 0 and headcount(workers, stage) == 0)
  claim if result is some(time) and headcount(workers, stage) > 0 {
    (time - 1) * headcount(workers, stage) < minutes[stage.step] <= time * headcount(workers, stage)
  }

  work = minutes[stage.step]
  hands = headcount(workers, stage)
  if work == 0 { return 0 }
  if hands == 0 { none } else { work.ceil_div(hands) }
}

// The stages run side by side, so this one's time stands for the whole job's.
pub fn slowest(workers: [Worker], minutes: [Int]) -> Stage {
  Stage.all.max_by(stage => time_at(stage, workers, minutes) else Int.max_value()) else :open
}

// The time that the page shows. It's only as good as `minutes`, so it can be early or late.
pub fn time_to_finish(workers: [Worker], minutes: [Int]) -> Int? {
  time_at(slowest(workers, minutes), workers, minutes)
}

// However many workers there are, the page never promises a finish before some known file can be
// done. A damaged file is left out, since it may fail sooner than that.
pub proof fn no_finish_is_promised_too_soon(pile: Pile, workers: [Worker], id: Size) {
  require pile.known().has(id) and pile.trove.documents[id].damage is none
  claim if forecast.of(pile) returns outlook
      and time_to_finish(workers, outlook.minutes) returns some(time) {
    time >= minutes_needed(pile.trove.documents[id]) - pile.minutes_given_to(id)
  }
}

// Moves one worker to a stage, from the one that would still finish soonest without them.
pub fn reinforce(edit workers: List<Worker>, stage: Stage, minutes: [Int]) {
  claim workers.size == old workers.size
  claim every at, worker in workers { worker.name == (old workers)[at].name }

  donors = Stage.all.filter(other => other != stage and headcount(workers, other) > 0)
  donor = donors.min_by(other => time_with_one_fewer(other, workers, minutes)) else return
  if workers.find_last_where(worker => worker.stage == donor) is some(at) {
    workers[at].stage = stage
  }
}

fn time_with_one_fewer(stage: Stage, workers: [Worker], minutes: [Int]) -> Int {
  work = minutes[stage.step]
  hands = headcount(workers, stage) - 1
  if hands > 0 { work.ceil_div(hands) } else if work == 0 { 0 } else { Int.max_value() }
}

// Shares the workers out by the work that remains. Every stage keeps one, since a retry or a wrong
// estimate can bring work to any of them.
pub fn balanced(workers: [Worker], minutes: [Int]) -> List<Worker> {
  claim result.size == workers.size
  claim every at, worker in result { worker.name == workers[at].name }

  var wanted = [1; 4]
  for _ in 4..workers.size {
    neediest = Stage.all.max_by(stage => minutes[stage.step] * 1000 / wanted[stage.step]) else break
    wanted[neediest.step] += 1
  }

  var moved = workers.list()
  for at in reverse 0..moved.size {
    if headcount(moved, moved[at].stage) <= wanted[moved[at].stage.step] { continue }
    short = Stage.all.first_where(stage => headcount(moved, stage) < wanted[stage.step]) else break
    moved[at].stage = short
  }

  moved
}
