// Counts of some known documents, by how far they've come.
import ./folders { Folder }
import ./pile { Pile, every_found_copy_is_listed }
import ./trove { Stage }

pub data Tally {
  searchable: Size,
  failed: Size,
  skipped: Size,
  // By stage, in order.
  waiting: List<Size>,
  // The unread files that may hold others, which no count of known documents can include.
  unopened: Size,
  // Those of them that were skipped, which the estimate leaves out.
  skipped_unopened: Size,
  unread: Size,
}

pub fn of(pile: Pile, ids: [Size]) -> Tally {
  claim result.searchable == ids.count(id => pile.status(id) == :searchable)
  claim result.unread == ids.count(id => pile.status(id) != :searchable)
  claim result.known() == ids.size
  claim result.failed == ids.count(id => pile.status(id) is :failed(_))
  claim result.skipped == ids.count(id => pile.status(id) is :skipped(_))
  claim result.unopened
    == ids.count(id => pile.status(id) is :waiting(:open) | :failed(:open) | :skipped(:open))
  claim result.skipped_unopened == ids.count(id => pile.status(id) == :skipped(:open))
  claim every stage: Stage {
    result.waiting[stage.step] == ids.count(id => pile.status(id) == :waiting(stage))
  }

  claim result.is_settled() == ids.all(id => pile.status(id).is_settled())
  claim result.to_go() == ids.count(id => pile.status(id) is :waiting(_))

  // Every unread document shows somewhere, as failed, as skipped or as waiting at a stage.
  claim result.unread == result.failed + result.skipped + result.waiting.sum()

  searchable = ids.count(id => pile.status(id) == :searchable)
  proof each_document_is_counted_once(pile, ids)
  Tally {
    searchable,
    failed: ids.count(id => pile.status(id) is :failed(_)),
    skipped: ids.count(id => pile.status(id) is :skipped(_)),
    waiting: Stage.all.map(stage => ids.count(id => pile.status(id) == :waiting(stage))),
    unopened: ids.count(id => not pile.status(id).is_opened()),
    skipped_unopened: ids.count(id => pile.status(id) == :skipped(:open)),
    unread: ids.size - searchable,
  }
}

proof fn each_document_is_counted_once(pile: Pile, ids: [Size]) {
  claim if every id in ids { id < pile.progress.size } {
    ids.size
      == ids.count(id => pile.status(id) == :searchable)
        + ids.count(id => pile.status(id) is :failed(_))
        + ids.count(id => pile.status(id) is :skipped(_))
        + Stage.all.sum(stage => ids.count(id => pile.status(id) == :waiting(stage)))
  }

  if ids.size > 0 { each_document_is_counted_once(pile, ids[..ids.size - 1]) }
}

pub fn Tally.known(self) -> Int { @searchable + @unread }

// The documents that are waiting at some stage.
pub fn Tally.to_go(self) -> Int { @unread - @failed - @skipped }

// Whether every document is searchable or has failed.
pub fn Tally.is_settled(self) -> Bool { @unread == @failed }

// The counts of any folders, such as a search's, agree with each folder's own card. For all the
// folders they're the totals, by which the page says "Every folder is complete".
pub proof fn settled_counts_mean_complete_folders(pile: Pile, scope: [Folder]) {
  claim if of(pile, pile.known_in(scope)) returns counts {
    counts.is_settled() == every folder in scope { pile.is_complete(folder) }
  }

  every_found_copy_is_listed(pile, scope)
  if pile.known_in(scope).first_where(id => not pile.status(id).is_settled()) is some(id) {
    prove pile.is_known_in(id, scope)
  }
}

// And they have nothing to go exactly when none of the folders has work in it.
pub proof fn nothing_to_go_means_no_work(pile: Pile, scope: [Folder]) {
  claim if of(pile, pile.known_in(scope)) returns counts {
    (counts.to_go() > 0) == any folder in scope { pile.has_work_in(folder) }
  }

  every_found_copy_is_listed(pile, scope)
  if pile.known_in(scope).first_where(id => pile.status(id) is :waiting(_)) is some(id) {
    prove pile.is_known_in(id, scope)
  }
}

// Rounds down, so that 100% is never shown while something is missing.
pub fn percent(part: Size, whole: Int) -> Int {
  claim if whole > 0 and part < whole { result < 100 }
  claim if whole > 0 { result * whole <= 100 * part < (result + 1) * whole }

  if whole <= 0 { 0 } else { 100 * part / whole }
}
