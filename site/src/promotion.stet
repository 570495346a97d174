// What promoting a search's folders would gain, and who would pay for it.
import ./deadlines { Deadline }
import ./folders { Folder }
import ./forecast { Forecast }
import ./readiness { Readiness }
import ./shift { Shift }
import ./time_text { clock_text }

// `newly_late` has reporters' names.
pub data Price { ready: Readiness, newly_late: List<Text> }

// It promotes the folders in a copy of the shift. The estimate doesn't depend on priorities, so
// `forecast` serves for both.
pub fn price(now: Shift, forecast: Forecast, scope: [Folder]) -> Price {
  var promoted = copy now
  promoted.promote_all(scope)
  Price {
    ready: readiness.of(promoted.pile, promoted.workers, forecast, scope),
    newly_late: now.deadlines
      .filter(it => not is_late(it, now, forecast) and is_late(it, promoted, forecast))
      .map(it => copy it.reporter.name),
  }
}

// Someone who has filed is never running late.
fn is_late(deadline: Deadline, run: Shift, forecast: Forecast) -> Bool {
  ready = readiness.of(run.pile, run.workers, forecast, deadline.reporter.search.scope())
  deadline.standing(ready, run.minute) == :late
}

// `minute` is the time on the clock.
pub fn Price.sentences(self, minute: Int) -> Text {
  gain = match @ready {
    :about(wait, _) => "It would be ready at about {clock_text(minute + wait)}. "
    :at_least(wait, _) => "It would be ready at {clock_text(minute + wait)} or later. "
    :now | :only_skipped(_) | :unstaffed(_) => ""
  }

  "{gain}{listed(@newly_late)} would start running late."
}

fn listed(names: [Text]) -> Text {
  last = names.last() else return "Nobody"
  if names.size == 1 { last } else { "{names[..names.size - 1].join(", ")} and {last}" }
}
