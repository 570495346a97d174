// What a bin and Undo do to the editor's saved searches. Two of those can mean the same, if they
// were saved under older rules for words, so a card isn't known by its search's identity.
import ./search { Search }

// The searches that have a card, from the top down. An old one may have no word left to look for.
pub fn shown(saved: [Search]) -> List<Search> { saved.filter(it => it.has_words()) }

// Returns how many cards were below it, or none if it has already gone.
pub fn remove(edit saved: List<Search>, unwanted: Search) -> Size? {
  spec was = shown(old saved)
  tested claim match was.find(unwanted) {
    some(at) => shown(saved) == was[..at] + was[at + 1..] and result == was.size - 1 - at
    none => saved == old saved and result is none
  }

  var cards = shown(saved)
  at = try cards.find(unwanted)
  cards.remove(at)
  set_shown(edit saved, cards)
  cards.size - at
}

// This is Undo. The search returns with that many cards below it, or at the top if there are too
// few. It adds nothing if the very same text and folders are there already.
pub fn restore(edit saved: List<Search>, wanted: Search, below: Size) {
  require wanted.has_words()

  spec was = shown(old saved)
  tested claim shown(saved)
    == if was.any(other => is_very_same(other, wanted)) {
      was
    } else if was.size < below {
      [wanted] + was
    } else {
      was[..was.size - below] + [wanted] + was[was.size - below..]
    }

  var cards = shown(saved)
  if cards.any(other => is_very_same(other, wanted)) { return }
  cards.insert(max(cards.size - below, 0), wanted)
  set_shown(edit saved, cards)
}

fn is_very_same(a: Search, b: Search) -> Bool { a.query == b.query and a.scope() == b.scope() }

// The searches that have no card stay saved.
fn set_shown(edit saved: List<Search>, cards: [Search]) {
  saved = cards + saved.filter(it => not it.has_words())
}
