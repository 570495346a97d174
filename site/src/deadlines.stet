// A reporter's deadline in one run, what they filed when it came, and how they stand.
import ./pile { Pile }
import ./readiness { Readiness }
import ./reporters { Due, Reporter }
import ./search { Answer }
import ./tally

pub type Deadline {
  pub readonly reporter: Reporter,
  pub readonly due: Due,
  // What the reporter's search said at that minute.
  pub readonly filed: Answer? = none,
}

pub fn for_full_size() -> List<Deadline> {
  claim every deadline in result { deadline.filed is none }

  reporters.all.map(reporter => Deadline { reporter, due: reporter.due })
}

pub fn for_practice() -> List<Deadline> {
  claim every deadline in result { deadline.filed is none }

  reporters.all.map(reporter => Deadline { reporter, due: reporter.due_in_practice })
}

// `pile` is as it stands once that minute's work is done.
pub fn Deadline.file_if_due(edit self, pile: Pile, minute: Int) {
  claim identical(@reporter, old @reporter) and @due == old @due
  claim if minute == @due {
    @filed == some(search.answer(pile, @reporter.search))
  } else {
    identical(@filed, old @filed)
  }

  // No reporter waits for a skipped file.
  claim if minute == @due {
    @is_missed() == any folder in @reporter.search.scope() { pile.has_work_in(folder) }
  }

  proof tally.nothing_to_go_means_no_work(pile, @reporter.search.scope())
  if minute == @due { @filed = search.answer(pile, @reporter.search) }
}

pub table Standing | label: Str {
  on_course        | "On course"
  too_soon         | "Too soon to tell"
  late             | "Running late"
  met              | "Deadline met"
  missed           | "Deadline missed"
}

// `ready` is what the reporter's search says at that minute.
pub fn Deadline.standing(self, ready: Readiness, minute: Int) -> Standing {
  claim result == match (@filed, ready) {
    (some(given), _) => if given.tally.to_go() > 0 { Standing.missed } else { :met }
    (none, :unstaffed(_)) => :late
    (none, :now | :only_skipped(_)) => if minute > @due { :late } else { :on_course }
    (none, :about(wait, _)) => if minute + wait > @due { :late } else { :on_course }
    (none, :at_least(wait, _)) => if minute + wait > @due { :late } else { :too_soon }
  }

  if @filed is not none {
    return if @is_missed() { :missed } else { :met }
  }

  wait = ready.wait() else return :late
  if minute + wait > @due { return :late }
  if ready is :at_least(_, _) { :too_soon } else { :on_course }
}

pub fn Deadline.is_missed(self) -> Bool { @filed is some(given) and given.tally.to_go() > 0 }

// A deadline that's still to come counts as met, since the work has ended before it.
pub fn met_at_the_end(all: [Deadline]) -> Size { all.count(deadline => not deadline.is_missed()) }
