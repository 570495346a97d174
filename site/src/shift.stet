// One run through a trove: the pile, the workers, the clock, the deadlines, and how the totals have
// moved.
import ./crew { Worker }
import ./deadlines { Deadline }
import ./folders { Folder, Priority }
import ./forecast
import ./pile { Pile }
import ./search
import ./trove { Stage, Trove }

pub data Reading { minute: Int, searchable: Int, known: Int, expected: Int }

// The page can move the workers as it likes, but only changes the pile by the methods here.
pub type Shift {
  pub readonly pile: Pile,
  pub workers: List<Worker>,
  pub readonly minute: Int = 0,
  pub readonly deadlines: List<Deadline>,
  pub readonly history: List<Reading> = [],
}
  // No document has had more minutes than the clock shows, however many copies it has.
  claim every id in 0..@pile.progress.size { @pile.minutes_given_to(id) <= @minute }
  // No minute has gone by without some work.
  claim 0 <= @minute <= @pile.minutes_given()
  // A skipped file gets no work, and uses up no try.
  claim every method {
    every id, was in old @pile.progress {
      if was.status is :skipped(_) { @pile.progress[id].after_skip() == was }
    }
  }
  // A reporter has filed exactly when the clock has reached their deadline.
  claim every deadline in @deadlines { (deadline.filed is none) == (@minute < deadline.due) }
  // No deadline ever moves, and what has been filed never changes.
  claim every method {
    @deadlines.size == old @deadlines.size and every at, was in old @deadlines {
      identical(@deadlines[at].reporter, was.reporter)
        and @deadlines[at].due == was.due
        and (was.filed is none or identical(@deadlines[at].filed, was.filed))
    }
  }

pub fn Shift.new(take trove: Trove, take deadlines: List<Deadline> = []) -> Shift {
  require deadlines.all(deadline => deadline.filed is none)

  var shift = Shift { pile: Pile(trove), workers: crew.starting_crew(), deadlines }
  shift.history.push(shift.reading())
  shift
}

pub fn Shift.reading(self) -> Reading {
  known = @pile.known()
  Reading {
    minute: @minute,
    searchable: known.count(id => @pile.status(id) == :searchable),
    known: known.size,
    expected: known.size + forecast.of(@pile).hidden(),
  }
}

pub fn Shift.is_anyone_busy(self) -> Bool { crew.is_anyone_busy(@pile, @workers) }

pub fn Shift.set_priority(edit self, folder: Folder, priority: Priority) {
  claim @pile.folder_priority(folder) == priority
  claim identical(@pile.progress, old @pile.progress)

  @pile.set_priority(folder, priority)
}

// Raises the folders that still have work in them, and leaves an urgent one as it is.
pub fn Shift.promote_all(edit self, scope: [Folder]) {
  claim identical(@pile.progress, old @pile.progress)

  for folder in @promotable(scope) { @set_priority(folder, :high) }
}

pub fn Shift.promotable(self, scope: [Folder]) -> List<Folder> {
  scope.filter(folder => @pile.folder_priority(folder) == :normal and @pile.has_work_in(folder))
}

pub fn Shift.retry(edit self, id: Size) {
  claim @pile.progress
    == (old @pile.progress).with_item_at(id, (old @pile.progress[id]).after_retry())

  @pile.retry(id)
}

pub fn Shift.skip(edit self, id: Size) {
  claim @pile.progress
    == (old @pile.progress).with_item_at(id, (old @pile.progress[id]).after_skip())

  @pile.skip(id)
}

pub fn Shift.put_back(edit self, id: Size) {
  claim @pile.progress
    == (old @pile.progress).with_item_at(id, (old @pile.progress[id]).after_put_back())

  @pile.put_back(id)
}

// The clock stands still while nobody has anything to do.
pub fn Shift.advance(edit self, minutes: Int) {
  claim 0 <= @minute - old @minute <= max(minutes, 0)
  claim @minute - old @minute >= minutes or not @is_anyone_busy()
  claim if not (old self).is_anyone_busy() { identical(self, old self) }
  claim identical(@workers, old @workers) and identical(@pile.trove, old @pile.trove)
  claim every folder: Folder {
    @pile.folder_priority(folder) == old @pile.folder_priority(folder)
  }

  claim every id in 0..@pile.progress.size {
    0 <= @pile.minutes_given_to(id) - (old @pile).minutes_given_to(id) <= @minute - old @minute
  }

  // Time never skips a file, and never brings one back.
  claim every id, was in old @pile.progress {
    (@pile.status(id) is :skipped(_)) == (was.status is :skipped(_))
  }

  // Each of those minutes is one of the crew's own, so the claims about the queues hold for it.
  claim before crew.work_a_minute(_, workers) { workers == old @workers }
  claim never uses Pile.work_on except [crew.work_a_minute]
  claim never uses Pile.retry

  // However many minutes go by at once, reporters file only at the end of a single one.
  claim never uses Deadline.file_if_due except [Shift.pass_a_minute]

  for _ in 0..minutes {
    invariant every id in 0..@pile.progress.size {
      0 <= @pile.minutes_given_to(id) - (old @pile).minutes_given_to(id) <= @minute - old @minute
    }

    invariant every id, was in old @pile.progress {
      (@pile.status(id) is :skipped(_)) == (was.status is :skipped(_))
    }

    if not @is_anyone_busy() { return }
    @pass_a_minute()

    // The chart is stretched widest at the start, so that's when it needs every minute.
    if @minute < 30 or @minute % 5 == 0 { @history.push(@reading()) }
  }
}

fn Shift.pass_a_minute(edit self) {
  proved require @is_anyone_busy()
  claim @minute == old @minute + 1
  claim identical(@workers, old @workers) and identical(@pile.trove, old @pile.trove)
  claim every id in 0..@pile.progress.size {
    0 <= @pile.minutes_given_to(id) - (old @pile).minutes_given_to(id) <= 1
  }

  claim every id, was in old @pile.progress {
    (@pile.status(id) is :skipped(_)) == (was.status is :skipped(_))
  }

  // Whoever is due files just what their search says once the minute's work is done.
  claim every deadline in @deadlines {
    if deadline.due == @minute {
      deadline.filed == some(search.answer(@pile, deadline.reporter.search))
    }
  }

  crew.work_a_minute(edit @pile, @workers)
  @minute += 1
  for edit deadline in @deadlines { deadline.file_if_due(@pile, @minute) }
}

// The work comes to an end. However the editor steers and retries, the clock can't pass a time
// that the trove sets. And if every stage has a worker, it only stops when all is complete, but for
// any skipped files.
pub proof fn the_work_comes_to_an_end(shift: Shift) {
  claim shift.minute <= pile.most_minutes(shift.pile.trove)
  claim if every stage: Stage { crew.headcount(shift.workers, stage) > 0 } {
    shift.is_anyone_busy() == any folder: Folder { shift.pile.has_work_in(folder) }
  }

  claim if (every stage: Stage { crew.headcount(shift.workers, stage) > 0 })
      and (every now in shift.pile.progress { now.status is not :skipped(_) }) {
    shift.is_anyone_busy() == not every folder: Folder { shift.pile.is_complete(folder) }
  }

  pile.work_is_limited(shift.pile)
}

spec fn skipped_and_put_back(shift: Shift, id: Size) -> Shift {
  var changed = shift
  changed.skip(id)
  changed.put_back(id)
  changed
}

// Skipping a file and putting it straight back changes nothing in the whole run.
pub proof fn putting_back_undoes_a_skip(shift: Shift, id: Size) {
  require id < shift.pile.progress.size and shift.pile.status(id) is :waiting(_)
  claim identical(skipped_and_put_back(shift, id), shift)
}
