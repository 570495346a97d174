// How a document's progress and whereabouts are put into words.
import ./pile { Pile }
import ./progress { Progress, Status, max_tries }
import ./trove { Stage }

pub table problem_at(stage: Stage) -> Str {
  :open      => "Locked with a password"
  :scan      => "Too smudged to read"
  :translate => "Couldn’t be translated"
  :index     => "Corrupt"
}

// What the next try will do differently, after this many failures.
table method(stage: Stage, failures: Int) -> Str {
  :open | 1 => "Common passwords"
  :open | _ => "A long dictionary run"
  :scan | 1 => "Higher resolution"
  :scan | _ => "Letter by letter"
  _     | 1 => "Another parser"
  _     | _ => "Raw bytes"
}

pub fn next_try(progress: Progress) -> Text {
  match progress.status {
    :failed(stage) if progress.can_retry() => method(stage, progress.failures)
    else => "Nothing left to try"
  }
}

pub fn tries_text(progress: Progress) -> Text { "{progress.failures} of {max_tries}" }

pub fn status_text(status: Status) -> Text {
  match status {
    :waiting(stage) => stage.waiting
    :failed(stage) => problem_at(stage)
    :skipped(_) => "Skipped"
    :searchable => "Searchable"
  }
}

// The folders where a document has been found, each once.
pub fn folder_titles(pile: Pile, id: Size) -> Text {
  var titles = List<Text>()
  for at in pile.locations_of(id) {
    title = pile.trove.locations[at].folder.title
    if not titles.has(title) { titles.push(title) }
  }

  titles.join(", ")
}
