// Each of these could once be saved beside the others. The last has no word, and so no card.
const look_alikes: List<Search> = [
  Search { query: "fee" },
  Search { query: "fee €" },
  Search { query: "fee", folders: [:legal] },
  Search { query: "480,000" },
  Search { query: "480000" },
  Search { query: "€" },
]

type Pick = Int where 0 <= it <= 5

fn picked(picks: [Pick]) -> List<Search> {
  var searches = List<Search>()
  for pick in picks {
    if not searches.has(look_alikes[pick]) { searches.push(look_alikes[pick]) }
  }

  searches
}

fn with_cards(searches: [Search]) -> List<Search> { searches.filter(it => it.query != "€") }

test "two removals, undone oldest first, may come back in another order" {
  [paint, wages, fuel] =
    ["paint", "wages", "fuel"].map(query => Search { query }) else panic("there are three")
  var saved: List<Search> = [paint, wages, fuel]
  removed =
    [wages, paint].map(card => (copy card, remove(edit saved, card) else panic("it's there")))
  for (card, below) in removed { restore(edit saved, card, below) }
  expect saved == [wages, paint, fuel]
}

test "a bin removes its own card, and Undo puts it back, whatever is saved meanwhile" (
  picks: [Pick; 5],
  bin: Pick,
  meanwhile: List<Pick>?,
) {
  var saved = picked(picks)
  before = with_cards(saved)
  if before.is_empty() { return }
  at = bin % before.size
  below = remove(edit saved, before[at]) else panic("the card was there")
  expect shown(saved) == before[..at] + before[at + 1..] and below == before.size - 1 - at

  var expected = copy before
  if meanwhile is some(later) {
    saved = picked(later)
    expected = with_cards(saved)
    if not expected.has(before[at]) { expected.insert(max(expected.size - below, 0), before[at]) }
  }

  restore(edit saved, before[at], below)
  expect shown(saved) == expected
}
