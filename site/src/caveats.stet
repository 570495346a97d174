// What can be said of the documents that aren't even known yet.
import ./folders { Folder }
import ./pile { Pile }
import ./search { Search }
import ./tally { Tally, percent }

// This follows a search's count of unread documents. `hidden` is how many more are expected in its
// folders, if there's anything to go by.
pub fn beyond(hidden: Int?, counts: Tally) -> Text {
  if hidden is some(count) and count > 0 {
    return " About {count.with_noun("more is", "more are")} expected here.{left_out(counts)}"
  }

  if counts.unopened == 0 { return "" }
  " {counts.unopened.with_noun("unopened file", "unopened files")} may hold more."
}

// The same for the whole pile. `unguessable` counts the files that have nothing to be compared
// with.
pub fn real_share(hidden: Int, unguessable: Int, totals: Tally) -> Text {
  share = percent(totals.searchable, totals.known() + hidden)
  if unguessable > 0 {
    files = unguessable.with_noun("unopened file has", "unopened files have")
    return "The real share may be far lower: {files} nothing to be compared with yet."
  }

  if hidden > 0 {
    return "Unopened files probably hold {hidden.with_commas()} more, so the real share is nearer {share}%.{left_out(totals)}"
  }

  if totals.unopened == 0 { return "Every file has been opened, so the total is final." }
  "{totals.unopened.with_noun("file is", "files are")} still unopened, and may hold more."
}

fn left_out(counts: Tally) -> Text {
  if counts.skipped_unopened == 0 { return "" }
  " That leaves out {counts.skipped_unopened.with_noun("skipped file", "skipped files")}, which may hold more."
}

// Whether the sentences end by counting the files in these folders that were skipped unopened. If
// there are none, they end as they usually do.
spec fn owns_up(sentences: Str, usual_end: Str, pile: Pile, scope: [Folder]) -> Bool {
  files = pile.known_in(scope).count(id => pile.status(id) == :skipped(:open))
  if files == 0 { return sentences.ends_with(usual_end) }
  sentences.ends_with(
    " That leaves out {files.with_noun("skipped file", "skipped files")}, which may hold more."
  )
}

// No number of expected documents leaves out a skipped, unopened file without saying so.
pub proof fn an_expected_number_says_what_it_leaves_out(pile: Pile, asked: Search, hidden: Int) {
  require hidden > 0
  claim if search.answer(pile, asked) returns given and beyond(hidden, given.tally) returns said {
    owns_up(said, " expected here.", pile, asked.scope())
  }

  claim if tally.of(pile, pile.known()) returns totals
      and real_share(hidden, 0, totals) returns said {
    owns_up(said, "%.", pile, Folder.all)
  }
}

// Whatever the estimate is, a search of a folder with such a file warns that there may be more.
pub proof fn skipping_never_hides_a_blind_spot(pile: Pile, asked: Search, hidden: Int?, id: Size) {
  require id < pile.progress.size
    and pile.is_known_in(id, asked.scope())
    and pile.status(id) == :skipped(:open)
  claim if search.answer(pile, asked) returns given and beyond(hidden, given.tally) returns said {
    said.ends_with(" may hold more.")
  }

  known = pile.known_in(asked.scope())
  prove known.has(id)
  count_range(known, other => pile.status(other) == :skipped(:open))
  count_range(known, other => not pile.status(other).is_opened())
}
