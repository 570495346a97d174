import ./helpers { names, practice_pile, settle, settle_all }
import ./trove { Damage, Document, Trove }

test "before anything is read, a search finds nothing and says why" {
  given = answer(practice_pile(), Search { query: "Halcyon" })
  expect given.headline() == "No hits"
  expect given.blind_spot() == "8 known documents remain unread."
  expect given.tally == Tally {
    searchable: 0,
    failed: 0,
    skipped: 0,
    waiting: [4, 3, 0, 1],
    unopened: 4,
    skipped_unopened: 0,
    unread: 8,
  }
}

test "a duplicate is one hit, in either language, and failed files still count as unread" {
  var pile = practice_pile()
  settle_all(edit pile)
  given = answer(pile, Search { query: "halcyon" })
  expect names(pile, given.hits) == ["ledger.xlsx", "contrato.tif"]
  expect given.blind_spot() == "3 known documents remain unread."
  expect names(pile, answer(pile, Search { query: "dolar" }).hits) == ["contrato.tif"]
  expect answer(pile, Search { query: "sludge" }).hits.is_empty()
}

test "a search of some folders counts what's unread in them, and the rest apart" {
  var pile = practice_pile()
  settle(edit pile, ["contrato.tif"])
  given = answer(pile, Search { query: "Halcyon", folders: [:panama_mail] })
  expect given.hits.is_empty()
  expect given.blind_spot() == "1 known document remains unread in these folders, and 6 elsewhere."
}

test "a search that leaves out any folder says what's unread elsewhere" {
  pile = practice_pile()

  // The practice trove's folders are the first, second, third and fifth, with 1, 3, 3 and 1 files.
  chosen = each(1..=11)
  here = [1, 4, 7, 7, 8, 8, 8, 8, 8, 8, 8][chosen - 1]
  given = answer(pile, Search { query: "Halcyon", folders: Folder.all[..chosen] })
  expect given.blind_spot().starts_with("{here} known document")
  expect given.blind_spot().ends_with(" unread in these folders, and {8 - here} elsewhere.")
}

test "choosing every folder is the same as choosing none, but twelve repeats of one isn't" {
  pile = practice_pile()
  expect answer(pile, Search { query: "x", folders: Folder.all.reversed() }).blind_spot()
    == "8 known documents remain unread."
  expect answer(pile, Search { query: "x", folders: List.filled(12, Folder.finance) }).blind_spot()
    == "3 known documents remain unread in these folders, and 5 elsewhere."
}

test "searches are the same in any order, but not with other words or folders" {
  identity = Search { query: "red reef", folders: [:legal, :fleet] }.identity()
  expect Search { query: "REEF, red", folders: [:fleet, :legal] }.identity() == identity
  expect Search { query: "redreef", folders: [:legal, :fleet] }.identity() != identity
  expect Search { query: "red reef", folders: [:legal] }.identity() != identity
  expect Search { query: "red reef" }.identity() != identity
}

test "a file's name is searched too, but a word can't span its name and its text" {
  var pile = practice_pile()
  settle_all(edit pile)
  expect names(pile, answer(pile, Search { query: "budget fuel" }).hits) == ["budget.xlsx"]
  expect answer(pile, Search { query: "xlsxfuel" }).hits.is_empty()
}

test "a sign in the query costs no hit, whichever keyboard it came from" {
  var pile = practice_pile()
  settle_all(edit pile)
  sign = each("$", "£", "€", "™", "×", "→", "。", "「", "\u{feff}", "❤\u{fe0f}", "🙂")
  for query in ["fee 480,000 {sign}", "{sign}fee 480,000", "fee{sign}480,000"] {
    expect names(pile, answer(pile, Search { query }).hits) == ["ledger.xlsx"]
  }

  expect not Search { query: sign }.has_words()
}

test "a failed file with copies in two of a search's folders counts once" {
  var made = Trove()
  id = made.add(Document { name: "a", kind: :scan, damage: Damage { stage: :scan, failures: 1 } })
  for folder in [Folder.legal, :fleet, :fleet] { made.file(id, folder) }
  var pile = Pile(made)
  settle_all(edit pile)
  expect answer(pile, Search { query: "x", folders: [:legal, :fleet] }).tally.failed == 1
  expect pile.retryable_in([:legal, :fleet]) == [id] and pile.retryable_in([:finance]).is_empty()
}
