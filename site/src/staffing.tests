import ./crew { starting_crew }

fn headcounts(workers: [Worker]) -> List<Int> { Stage.all.map(stage => headcount(workers, stage)) }

test "the slowest stage has the most work for each worker, or has work and nobody" {
  var workers = starting_crew()
  expect slowest(workers, [30, 100, 60, 5]) == :scan
  expect time_at(:scan, workers, [30, 100, 60, 5]) == 34
  workers.retain(worker => worker.stage != :index)
  expect slowest(workers, [30, 100, 60, 5]) == :index
  expect slowest(workers, [30, 100, 60, 0]) == :scan
}

test "a reinforcement comes from the stage with least to do, but not from its last worker" {
  var workers = starting_crew()
  for _ in 0..3 { reinforce(edit workers, :scan, [30, 100, 60, 5]) }
  expect headcounts(workers) == [2, 6, 3, 1]
}

test "balancing follows the work" {
  expect headcounts(balanced(starting_crew(), [0, 600, 300, 200])) == [1, 6, 3, 2]
}

test "balancing keeps every worker, staffs every stage, and is stable" (
  stages: [Stage; 12],
  work: [u16; 4],
) {
  var workers = starting_crew()
  for at, stage in stages { workers[at].stage = stage }
  minutes = work.map(amount => Int(amount))
  moved = balanced(workers, minutes)
  expect moved.map(worker => copy worker.name) == workers.map(worker => copy worker.name)
  expect headcounts(moved).all(count => count >= 1)
  expect balanced(moved, minutes) == moved
}
