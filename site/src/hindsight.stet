// What a search missed, which only a simulation can know. This is the one place that reads unread
// documents, and the page shows its answer only when nothing more can be done.
import ./pile { Pile }
import ./search { Search }
import ./words

pub fn missed_by(pile: Pile, asked: Search) -> List<Size> {
  (scope, wanted) = (asked.scope(), words.terms(asked.query))
  hits = search.answer(pile, asked).hits
  var missed = List<Size>()
  for location in pile.trove.locations {
    id = location.document
    if not scope.has(location.folder) or hits.has(id) or missed.has(id) { continue }
    if words.matches(pile.trove.words[id], wanted) { missed.push(id) }
  }

  missed
}
