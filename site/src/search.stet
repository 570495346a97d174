// A search's answer, which always has its blind spot beside its hits.
import json { Json }
import ./folders { Folder }
import ./pile { Pile }
import ./tally { Tally }
import ./trove
import ./words

// With no folders chosen, a search covers them all.
pub data Search { query: Text = "", folders: List<Folder> = [] }
pub Search is Json

pub fn Search.is_everywhere(self) -> Bool {
  claim result == every folder: Folder { @folders.is_empty() or @folders.has(folder) }

  @folders.is_empty() or Folder.all.all(folder => @folders.has(folder))
}

pub fn Search.scope(self) -> List<Folder> {
  claim every folder: Folder {
    result.has(folder) == (@folders.is_empty() or @folders.has(folder))
  }

  if @is_everywhere() { Folder.all } else { Folder.all.filter(folder => @folders.has(folder)) }
}

pub fn Search.has_words(self) -> Bool { not words.terms(@query).is_empty() }

// Two searches with the same identity always have the same answer.
pub fn Search.identity(self) -> Text {
  "{words.terms(@query).sorted().join("")} in {@scope().map(folder => folder.name).join(" ")}"
}

// Only `answer` can make one of these, so no list of hits comes without its counts.
pub type Answer {
  pub readonly hits: List<Size>,
  // The known documents in the search's folders.
  pub readonly tally: Tally,
  // The unread documents that have no copy in those folders.
  pub readonly unread_elsewhere: Int,
  is_everywhere: Bool,
}
  // A sentence that gives just one number leaves no unread document out.
  claim if @is_everywhere { @unread_elsewhere == 0 }

pub fn answer(pile: Pile, search: Search) -> Answer {
  spec in_scope = pile.known_in(search.scope())
  claim every id: Size {
    result.hits.has(id)
      == (pile.is_known_in(id, search.scope())
        and pile.status(id) == :searchable
        and words.matches(pile.trove.words[id], words.terms(search.query)))
  }

  claim result.hits.all_distinct(id => id)
  claim result.tally.unread == in_scope.count(id => pile.status(id) != :searchable)
  claim result.tally.unread + result.unread_elsewhere
    == pile.known().count(id => pile.status(id) != :searchable)
  claim result.is_everywhere == every folder: Folder { search.scope().has(folder) }
  claim result.tally == tally.of(pile, in_scope)

  known = pile.known_in(search.scope())
  counts = tally.of(pile, known)
  Answer {
    hits: hits_among(pile, known, words.terms(search.query)),
    tally: counts,
    unread_elsewhere: pile.known().count(id => pile.status(id) != :searchable) - counts.unread,
    is_everywhere: search.is_everywhere(),
  }
}

fn hits_among(pile: Pile, ids: [Size], wanted: [Text]) -> List<Size> {
  claim if ids.all_distinct(id => id) { result.all_distinct(id => id) }

  ids.filter(id => pile.status(id) == :searchable and words.matches(pile.trove.words[id], wanted))
}

// The hits that an earlier answer to the same search didn't have.
pub fn Answer.hits_since(self, earlier: Answer) -> List<Size> {
  claim every id: Size {
    result.has(id) == (@hits.has(id) and not earlier.hits.has(id))
  }

  @hits.filter(id => not earlier.hits.has(id))
}

pub fn Answer.headline(self) -> Text {
  claim if @hits.is_empty() {
    result == "No hits"
  } else {
    result == @hits.size.with_noun("hit", "hits")
  }

  if @hits.is_empty() { "No hits" } else { @hits.size.with_noun("hit", "hits") }
}

pub fn Answer.blind_spot(self) -> Text {
  claim result.starts_with("{@tally.unread.with_commas()} known document")
  claim result == blind_spot_text(@tally.unread, @unread_elsewhere, @is_everywhere)

  count = "{@tally.unread.with_commas()} known document"
  verb = if @tally.unread == 1 { " remains" } else { "s remain" }
  place = if @is_everywhere {
    ""
  } else {
    " in these folders, and {@unread_elsewhere.with_commas()} elsewhere"
  }

  "{count}{verb} unread{place}."
}

// The four sentences that a blind spot can be, each written out in full.
spec fn blind_spot_text(here: Int, elsewhere: Int, is_everywhere: Bool) -> Str {
  (n, m) = (here.with_commas(), elsewhere.with_commas())
  match (is_everywhere, here == 1) {
    (true, true) => "{n} known document remains unread."
    (true, false) => "{n} known documents remain unread."
    (false, true) => "{n} known document remains unread in these folders, and {m} elsewhere."
    (false, false) => "{n} known documents remain unread in these folders, and {m} elsewhere."
  }
}

// Whatever is searched for, and wherever, the sentence accounts for every unread document in the
// pile. It gives one number only if no folder was left out.
pub proof fn the_sentence_counts_every_unread_document(pile: Pile, search: Search) {
  spec in_all = pile.known().count(id => pile.status(id) != :searchable)
  spec here = pile.known_in(search.scope()).count(id => pile.status(id) != :searchable)
  claim if answer(pile, search) returns given {
    given.blind_spot()
      == if every folder: Folder { search.scope().has(folder) } {
        blind_spot_text(in_all, 0, true)
      } else {
        blind_spot_text(here, in_all - here, false)
      }
  }
}

// A search that reports nothing unread has missed nothing. That's so of every copy that's really in
// its folders, however deep it lies.
pub proof fn no_blind_spot_means_nothing_is_missed(pile: Pile, search: Search, at: Size) {
  require at < pile.trove.locations.size and search.scope().has(pile.trove.locations[at].folder)
  decreases at

  spec id = pile.trove.locations[at].document
  claim if answer(pile, search) returns given and given.tally.unread == 0 {
    pile.is_found[at]
      and pile.status(id) == :searchable
      and given.hits.has(id) == words.matches(pile.trove.words[id], words.terms(search.query))
  }

  if pile.trove.locations[at].inside is some(outer) {
    no_blind_spot_means_nothing_is_missed(pile, search, outer)
  }

  if answer(pile, search) returns given and given.tally.unread == 0 {
    known = pile.known_in(search.scope())
    count_range(known, other => pile.status(other) != :searchable)
    prove pile.is_found[at]
    prove pile.is_known_in(id, search.scope())
    prove known.has(id)
    prove pile.status(id) == :searchable
  }
}

// The same, for whatever the files in those folders hold, going by their contents and their text.
pub proof fn no_blind_spot_means_nothing_nested_is_missed(
  pile: Pile,
  search: Search,
  at: Size,
  id: Size,
) {
  require at < pile.trove.locations.size and search.scope().has(pile.trove.locations[at].folder)
  require pile.trove.holds(pile.trove.locations[at].document, id)
  claim if answer(pile, search) returns given and given.tally.unread == 0 {
    given.hits.has(id) == words.matches(pile.trove.documents[id].words(), words.terms(search.query))
  }

  trove.every_nested_file_has_a_location(pile.trove, at, id)
  folder = pile.trove.locations[at].folder
  if pile.trove.locations.find_where(it => it.document == id and it.folder == folder)
      is some(nested) {
    no_blind_spot_means_nothing_is_missed(pile, search, nested)
  }
}
