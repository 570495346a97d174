import ./crew
import ./pile { Pile }
import ./trove { Stage }

test "a seed always gives the same trove, and another seed a different one" {
  expect trove(1) == trove(1) and trove(1) != trove(2)
}

test "a kind of file only holds later kinds, and all its contents have a location" {
  made = trove(each(1..=3))
  var inside = List.filled(made.locations.size, List<Size>())
  for location in made.locations {
    if location.inside is some(outer) { inside[outer].push(location.document) }
  }

  for at, location in made.locations {
    document = made.documents[location.document]
    expect inside[at] == document.contents and Set.of(inside[at]).size == inside[at].size
    expect document.contents.all(id => Int(made.documents[id].kind) > Int(document.kind))
  }
}

test "with retries and changing priorities, no document is ever worked on twice" {
  set_time_limit(120s)
  var pile = Pile(trove(1)), workers = crew.starting_crew(), rng = random.new(5)
  var minutes = List.filled(pile.progress.size, 0)
  while pile.known().any(id => not pile.status(id).is_settled()) {
    pile.set_priority(Folder.all[rng.below(12)], folders.Priority.all[rng.below(3)])
    workers[rng.below(12)].stage = Stage.all[rng.below(4)]
    for stage in Stage.all {
      for id in crew.in_hand(pile, workers, stage) { minutes[id] += 1 }
    }

    crew.work_a_minute(edit pile, workers)
    for id in pile.known() { pile.retry(id) }
  }

  expect pile.known().size > 2000 and pile.trove.locations.size > pile.progress.size + 100
  for id in pile.known() {
    document = pile.trove.documents[id]
    if document.damage is none {
      expect minutes[id] == Stage.all.sum(stage => document.minutes_at(stage))
    }
  }
}

fn full_paths(made: Trove) -> List<Text> {
  var paths = List<Text>()
  for at, location in made.locations {
    paths.push((made.path_to(at) + [made.documents[location.document].name]).join("/"))
  }

  paths
}

test "two mailboxes that draw the same name can be told apart" {
  expect full_paths(trove(4)).count(path => path == "Panama mail/sow-2021.mbox") == 1
}

test "in any trove, a path leads to just one file" {
  set_time_limit(120s)
  paths = full_paths(trove(each(1..=20)))
  expect Set.of(paths).size == paths.size
}
