// Shortcuts for the tests that use the practice trove or the first one.
import ./invent
import ./pile { Pile }
import ./practice
import ./shift { Shift }

pub fn practice_pile() -> Pile { Pile(practice.trove()) }

// Mon 10:10, when the page opens a full-size trove.
pub const opening_minute = 130

// A full-size trove at that minute, with no deadlines.
pub fn opening_shift(seed: Int) -> Shift {
  var opening = Shift(invent.trove(seed))
  opening.advance(opening_minute)
  opening
}

// The first trove, as the page opens it.
pub fn opening_pile() -> Pile { opening_shift(1).pile }

pub fn id_of(pile: Pile, name: Str) -> Size {
  pile.trove.documents.find_where(document => document.name == name) else panic("no such document")
}

pub fn names(pile: Pile, ids: [Size]) -> List<Text> { ids.map(id => pile.trove.documents[id].name) }

// Works on each document in turn, until it's searchable or has failed.
pub fn settle(edit pile: Pile, wanted: [Str]) {
  for name in wanted {
    id = id_of(pile, name)
    while not pile.status(id).is_settled() { pile.work_on([id]) }
  }
}

pub fn settle_all(edit pile: Pile) {
  while pile.known().first_where(id => not pile.status(id).is_settled()) is some(id) {
    pile.work_on([id])
  }
}
