// When a search's folders will all be complete, but for any skipped files. It rests on the
// estimate, so it's a guess.
import ./crew { Worker, headcount }
import ./folders { Folder }
import ./forecast { Forecast }
import ./pile { Pile, every_found_copy_is_listed }
import ./staffing
import ./time_text { clock_text, duration_text }
import ./trove { Stage }

pub type Readiness =
  | now
  | only_skipped(files: Int)
  | about(minutes: Int, skipped: Int)
  | at_least(minutes: Int, skipped: Int)
  | unstaffed(Stage)

pub fn of(pile: Pile, workers: [Worker], forecast: Forecast, scope: [Folder]) -> Readiness {
  claim (result == :now) == every folder in scope { pile.is_complete(folder) }
  claim (result is :now | :only_skipped(_)) == not any folder in scope { pile.has_work_in(folder) }
  claim if result is :only_skipped(files) | :about(_, files) | :at_least(_, files) {
    files == pile.known_in(scope).count(id => pile.status(id) is :skipped(_))
  }

  claim if result is :unstaffed(stage) { headcount(workers, stage) == 0 }

  // No time is promised before each of the search's own documents could be done.
  claim every id in pile.known_in(scope) {
    if result.wait() is some(wait) { wait >= staffing.minutes_to_go(pile, id) }
  }

  own = pile.known_in(scope).filter(id => pile.status(id) is :waiting(_))
  proof every_found_copy_is_listed(pile, scope)
  skipped = pile.known_in(scope).count(id => pile.status(id) is :skipped(_))
  if own.is_empty() {
    proof count_range(pile.known_in(scope), id => pile.status(id) is :skipped(_))
    return if skipped == 0 { :now } else { :only_skipped(skipped) }
  }

  own_work = forecast.workload_of(pile, own)
  line_work = forecast.workload_of(pile, line_through(pile, own))
  var wait = 0
  for stage in Stage.all {
    invariant wait >= 0

    minutes = line_work.minutes_at(stage)
    if not own_work.has_work_at(stage) or minutes == 0 { continue }
    hands = headcount(workers, stage)
    if hands == 0 { return :unstaffed(stage) }
    wait = max(wait, minutes.ceil_div(hands))
  }

  for done, id in own {
    invariant wait >= 0
    invariant every earlier in own[..done] { wait >= staffing.minutes_to_go(pile, earlier) }

    wait = max(wait, staffing.minutes_to_go(pile, id))
  }

  prove every id in pile.known_in(scope) {
    own.has(id) or staffing.minutes_to_go(pile, id) == 0
  } by {
    staffing.only_a_waiting_file_has_minutes_to_go(pile, id)
  }

  if line_work.is_too_low { :at_least(wait, skipped) } else { :about(wait, skipped) }
}

// The line of waiting documents, cut after the last of these.
fn line_through(pile: Pile, own: [Size]) -> List<Size> {
  wanted = Set.of(own)
  var line = crew.line(pile)
  last = line.find_last_where(id => wanted.has(id)) else panic("every waiting document is in line")
  line.truncate(last + 1)
  line
}

// The minutes to wait. It's none if nobody is doing some of the work.
pub fn Readiness.wait(self) -> Int? {
  match self {
    :now | :only_skipped(_) => 0
    :about(minutes, _) | :at_least(minutes, _) => minutes
    :unstaffed(_) => none
  }
}

// `minute` is the time on the clock.
pub fn Readiness.sentence(self, minute: Int) -> Text {
  match self {
    :now => "Ready now."
    :only_skipped(files) => "Nothing left to wait for{but_for(files)}."
    :about(wait, skipped) =>
      "Ready in about {duration_text(wait)}, at {clock_text(minute + wait)}{but_for(skipped)}."
    :at_least(wait, skipped) =>
      "Ready in at least {duration_text(wait)}, at {clock_text(minute + wait)}{but_for(skipped)}."
    :unstaffed(stage) => "Not ready until someone is on “{stage.title}”."
  }
}

fn but_for(skipped: Int) -> Text {
  if skipped == 0 { return "" }
  ", but not complete: {skipped.with_noun("file was", "files were")} skipped"
}

// Nobody is promised a time for folders that a skipped file will keep from being complete, without
// being told how many there are.
pub proof fn a_ready_time_counts_the_skipped_files(
  pile: Pile,
  workers: [Worker],
  forecast: Forecast,
  scope: [Folder],
  minute: Int,
) {
  spec files = pile.known_in(scope).count(id => pile.status(id) is :skipped(_))
  claim if files > 0
      and of(pile, workers, forecast, scope) returns ready
      and ready is not :unstaffed(_)
      and ready.sentence(minute) returns said {
    said.ends_with(", but not complete: {files.with_noun("file was", "files were")} skipped.")
  }
}
