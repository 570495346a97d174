// What a reporter missed, which only a simulation can know. This is the one place that reads unread
// documents, and the page shows its answer only when nothing more can be done.
import ./pile { Pile }
import ./search { Answer, Search }
import ./trove
import ./words

// `filed` is none if the reporter's deadline never came.
pub fn missed_by(pile: Pile, asked: Search, filed: Answer?) -> List<Size> {
  claim every id: Size {
    result.has(id)
      == (pile.trove.locations.any(it => it.document == id and asked.scope().has(it.folder))
        and words.matches(pile.trove.words[id], words.terms(asked.query))
        and match filed {
          some(given) => not given.hits.has(id)
          none => not (pile.is_known_in(id, asked.scope()) and pile.status(id) == :searchable)
        })
  }

  claim result.all_distinct(id => id)

  (scope, wanted) = (asked.scope(), words.terms(asked.query))
  hits = (filed else search.answer(pile, asked)).hits
  var missed = List<Size>()
  for location in pile.trove.locations {
    id = location.document
    if not scope.has(location.folder) or hits.has(id) or missed.has(id) { continue }
    if words.matches(pile.trove.words[id], wanted) { missed.push(id) }
  }

  missed
}

// A reporter who filed is only said to have missed nothing if they filed every matching document
// that the files in their folders hold, going by those files' contents and their text.
pub proof fn missing_nothing_means_all_was_filed(
  pile: Pile,
  asked: Search,
  filed: Answer,
  at: Size,
  id: Size,
) {
  require at < pile.trove.locations.size and asked.scope().has(pile.trove.locations[at].folder)
  require pile.trove.holds(pile.trove.locations[at].document, id)
  require words.matches(pile.trove.documents[id].words(), words.terms(asked.query))
  claim if missed_by(pile, asked, filed) returns missed and missed.is_empty() { filed.hits.has(id) }

  trove.every_nested_file_has_a_location(pile.trove, at, id)
}
