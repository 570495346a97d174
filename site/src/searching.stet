// The search that's in the search box, whose answer follows the pile, and the ones that are saved.
import storage
import widgets/toasts
import ./cards
import ./desk
import ./folders { Folder }
import ./reporters
import ./search { Answer, Search }

pub var current = Search {}

// This is none until there's a word to look for.
pub live answer: Answer? = if @current.has_words() {
  search.answer(desk.pile, @current)
} else {
  none
}

pub live hits = Set.of(@answer?.hits else [])

pub fn set_query(query: Str) { @current.query = query }

pub fn set_folders(take chosen: List<Folder>) { @current.folders = chosen }

pub fn open(take wanted: Search) { @current = wanted }

pub fn clear() { @current = Search {} }

// The editor's own saved searches, which outlast a reload.
live stored = storage.slot("searches", List<Search>())
pub live own = cards.shown(@stored.value)

pub live is_saved = (@own + reporters.all.map(reporter => copy reporter.search)).any(
  saved => saved.identity() == @current.identity()
)

pub fn save(wanted: Search) {
  @stored.change(saved => {
    if not saved.any(other => other.identity() == wanted.identity()) {
      saved.insert(0, copy wanted)
    }
  })
}

pub action remove(unwanted: Search) {
  overlap if running

  below = @stored.change(saved => cards.remove(edit saved, unwanted)) else return
  if await toasts.show_with_button("Removed “{shortened(unwanted.query)}”.", "Undo") {
    @stored.change(saved => cards.restore(edit saved, unwanted, below))
  }
}

// A whole pasted paragraph would push a toast's button off the screen.
fn shortened(query: Str) -> Text {
  start = query.first_bytes(60)
  if start == query { query } else { "{start}…" }
}

// How many hits each search had when it was last on the screen, by its identity. In one run, a
// search never loses a hit, so any beyond these are new.
var seen_hits = Map<(Int, Text), Int>()

task remember_hits {
  restart on @current, @hits.size, desk.run_number

  @seen_hits[(desk.run_number, @current.identity())] = @hits.size
}

pub fn new_hits(saved: Search, given: Answer) -> Int {
  given.hits.size - (@seen_hits.get((desk.run_number, saved.identity())) else 0)
}
