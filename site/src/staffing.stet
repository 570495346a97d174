// How long the work will take with the workers where they are, and where they'd be of more use.
// In each function, `minutes` is the work that remains at each stage, in order.
import ./crew { Worker, headcount }
import ./pile { Pile }
import ./progress { minutes_needed }
import ./trove { Stage }

// The time that a stage's own workers need. They share its work, but only one of them can work on
// each document. It's none if there's work and nobody to do it.
pub fn time_at(stage: Stage, pile: Pile, workers: [Worker], minutes: [Int]) -> Int? {
  claim (result is none) == (minutes[stage.step] != 0 and headcount(workers, stage) == 0)
  claim if result is some(time) and headcount(workers, stage) > 0 {
    minutes[stage.step] <= time * headcount(workers, stage)
      and (every id in pile.known() { time >= minutes_left(pile, id, stage) })
      and ((time - 1) * headcount(workers, stage) < minutes[stage.step]
        or any id in pile.known() { time == minutes_left(pile, id, stage) })
  }

  work = minutes[stage.step]
  hands = headcount(workers, stage)
  if hands == 0 {
    return if work == 0 { 0 } else { none }
  }

  var time = work.ceil_div(hands)
  for id in pile.known() { time = max(time, minutes_left(pile, id, stage)) }
  time
}

fn minutes_left(pile: Pile, id: Size, stage: Stage) -> Int {
  pile.progress[id].minutes_left(pile.trove.documents[id], stage)
}

// The minutes that one document still needs, over all the stages.
pub fn minutes_to_go(pile: Pile, id: Size) -> Int {
  Stage.all.sum(stage => minutes_left(pile, id, stage))
}

pub proof fn only_a_waiting_file_has_minutes_to_go(pile: Pile, id: Size) {
  require id < pile.progress.size
  claim pile.status(id) is :waiting(_) or minutes_to_go(pile, id) == 0
}

pub fn slowest(pile: Pile, workers: [Worker], minutes: [Int]) -> Stage {
  Stage.all.max_by(stage => time_at(stage, pile, workers, minutes) else Int.max_value()) else :open
}

// The time that the page shows. The stages run side by side, so it's the slowest one's, unless one
// document needs longer to go through them in turn. It's only as good as `minutes`, so it can be
// early or late.
pub fn time_to_finish(pile: Pile, workers: [Worker], minutes: [Int]) -> Int? {
  // However many workers there are, no finish is promised before some known file can be done. A
  // damaged file is left out, since it may fail sooner than that, and nothing waits for a skipped
  // one.
  claim every id in pile.known() {
    if result is some(time)
        and pile.trove.documents[id].damage is none
        and pile.status(id) is not :skipped(_) {
      time >= minutes_needed(pile.trove.documents[id]) - pile.minutes_given_to(id)
    }
  }

  var time = try time_at(slowest(pile, workers, minutes), pile, workers, minutes)
  for id in pile.known() { time = max(time, minutes_to_go(pile, id)) }

  time
}

// Moves one worker to a stage, from the one that would still finish soonest without them.
pub fn reinforce(edit workers: List<Worker>, stage: Stage, minutes: [Int]) {
  claim workers.size == old workers.size
  claim every at, worker in workers { worker.name == (old workers)[at].name }

  donors = Stage.all.filter(other => other != stage and headcount(workers, other) > 0)
  donor = donors.min_by(other => time_with_one_fewer(other, workers, minutes)) else return
  if workers.find_last_where(worker => worker.stage == donor) is some(at) {
    workers[at].stage = stage
  }
}

fn time_with_one_fewer(stage: Stage, workers: [Worker], minutes: [Int]) -> Int {
  work = minutes[stage.step]
  hands = headcount(workers, stage) - 1
  if hands > 0 { work.ceil_div(hands) } else if work == 0 { 0 } else { Int.max_value() }
}

// Shares the workers out by the work that remains. Every stage keeps one, since a retry or a wrong
// estimate can bring work to any of them.
pub fn balanced(workers: [Worker], minutes: [Int]) -> List<Worker> {
  claim result.size == workers.size
  claim every at, worker in result { worker.name == workers[at].name }

  var wanted = [1; 4]
  for _ in 4..workers.size {
    neediest = Stage.all.max_by(stage => minutes[stage.step] * 1000 / wanted[stage.step]) else break
    wanted[neediest.step] += 1
  }

  var moved = workers.list()
  for at in reverse 0..moved.size {
    if headcount(moved, moved[at].stage) <= wanted[moved[at].stage.step] { continue }
    short = Stage.all.first_where(stage => headcount(moved, stage) < wanted[stage.step]) else break
    moved[at].stage = short
  }

  moved
}
