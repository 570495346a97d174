// The simulated workers, and which document each of them takes next.
import ./folders { Folder }
import ./pile { Pile }
import ./trove { Stage }

pub data Worker { key name: Text, stage: Stage }

pub fn starting_crew() -> List<Worker> {
  teams: List<(Stage, List<Text>)> = [
    (:open, ["Ada", "Bo", "Cy"]),
    (:scan, ["Di", "Ed", "Flo"]),
    (:translate, ["Gus", "Hal", "Ida"]),
    (:index, ["Jo", "Kit", "Lu"]),
  ]
  teams.flat_map(((stage, names)) => names.map(name => Worker { name, stage }))
}

pub fn headcount(crew: [Worker], stage: Stage) -> Size {
  crew.count(worker => worker.stage == stage)
}

// The order of work: most urgent first, and otherwise in the order given. Each queue and the line
// are put in order here, so that a ready time goes by what the workers will really do.
fn in_order_of_work(pile: Pile, take waiting: List<Size>) -> List<Size> {
  priorities = pile.priorities()
  waiting.sort_by(id => -priorities[id].level)
  waiting
}

spec fn is_most_urgent_first(pile: Pile, ids: [Size]) -> Bool {
  every later in 0..ids.size {
    every earlier in 0..later {
      pile.priorities()[ids[earlier]].level >= pile.priorities()[ids[later]].level
    }
  }
}

// The known documents that wait at a stage. Those of equal priority are in the folders' order.
pub fn queue(pile: Pile, stage: Stage) -> List<Size> {
  claim every id: Size {
    result.has(id) == (pile.is_known_in(id, Folder.all) and pile.status(id) == :waiting(stage))
  }

  claim every id in result { id < pile.progress.size }
  claim result.all_distinct(id => id)
  claim is_most_urgent_first(pile, result)

  in_order_of_work(pile, pile.known().filter(id => pile.status(id) == :waiting(stage)))
}

// The queues of all the stages as one line.
pub fn line(pile: Pile) -> List<Size> {
  claim every id: Size {
    result.has(id) == (pile.is_known_in(id, Folder.all) and pile.status(id) is :waiting(_))
  }

  claim result.all_distinct(id => id)
  claim is_most_urgent_first(pile, result)

  in_order_of_work(pile, pile.known().filter(id => pile.status(id) is :waiting(_)))
}

// The documents that a stage's workers have in hand, one each, from the front of its queue.
pub fn in_hand(pile: Pile, crew: [Worker], stage: Stage) -> List<Size> {
  claim result.size == min(headcount(crew, stage), queue(pile, stage).size)
  claim result.is_prefix_of(queue(pile, stage))
  claim result.all_distinct(id => id)
  claim every id in result {
    id < pile.progress.size and pile.status(id) == :waiting(stage)
  }

  var ids = queue(pile, stage)
  ids.truncate(min(headcount(crew, stage), ids.size))
  ids
}

pub fn is_anyone_busy(pile: Pile, crew: [Worker]) -> Bool {
  claim result == any at, location in pile.trove.locations {
    pile.is_found[at]
      and pile.status(location.document) is :waiting(stage)
      and headcount(crew, stage) > 0
  }

  Stage.all.any(stage => not in_hand(pile, crew, stage).is_empty())
}

// Everyone works for a minute. They all choose first, so that nothing passes two stages at once.
pub fn work_a_minute(edit pile: Pile, crew: [Worker]) {
  // What's in hand gets one minute however many copies it has, and nothing else changes.
  claim every id, was in old pile.progress {
    is_in_hand = was.status is :waiting(stage) and in_hand(old pile, crew, stage).has(id)
    pile.progress[id] == if is_in_hand { was.after_a_minute(pile.trove.documents[id]) } else { was }
  }

  claim identical(pile.trove, old pile.trove)
  claim every folder: Folder {
    pile.folder_priority(folder) == (old pile).folder_priority(folder)
  }

  claim every id in 0..pile.progress.size {
    0 <= pile.minutes_given_to(id) - (old pile).minutes_given_to(id) <= 1
  }

  claim if is_anyone_busy(old pile, crew) { pile.minutes_given() > (old pile).minutes_given() }

  var ids = List<Size>()
  for stage in Stage.all { ids.append(in_hand(pile, crew, stage)) }
  prove if is_anyone_busy(pile, crew) { ids.size > 0 and pile.status(ids[0]) is :waiting(_) }
  pile.work_on(ids)
}

// Someone who promotes a folder never sees a less urgent document taken ahead of one that's waiting
// in it, even if that one is a duplicate whose first copy lies in an ordinary folder.
pub proof fn a_promoted_copy_is_never_passed_over(pile: Pile, crew: [Worker], stage: Stage) {
  claim every at, location in pile.trove.locations {
    taken = in_hand(pile, crew, stage)
    is_waiting = pile.is_found[at] and pile.status(location.document) == :waiting(stage)
    if is_waiting and not taken.has(location.document) {
      every id in taken {
        pile.priorities()[id].level >= pile.folder_priority(location.folder).level
      }
    }
  }
}
