import test_tabs { css }
import ./steps { open_paused, open_practice, rows, run_out, step, text }

with test_tabs

test "duplicates are listed as they turn up, with the priority that they inherit" {
  tab = open_practice()
  tab.click("Promote Chairman’s mail")
  tab.click("Duplicates")
  expect tab.is_visible("No duplicate has turned up yet.")
  run_out(tab)
  expect rows(tab) == [
    "payments.zip, 2, Chairman’s mail, Finance drive, High, Searchable",
    "ledger.xlsx, 2, Chairman’s mail, Finance drive, High, Searchable",
    "receipt.tif, 2, Chairman’s mail, Finance drive, High, Searchable",
    "contrato.tif, 2, Lisbon file room, Panama mail, Normal, Searchable",
  ]

  // The four would have taken 4, 1, 3 and 7 minutes more.
  expect text(tab, ".about").ends_with("Skipping 4 copies saves 15 min of work.")
}

test "the estimate shows its working" {
  tab = open_practice()
  step(tab, 8)
  tab.click("Estimate")
  expect rows(tab) == [
    "Mail: mailboxes, 1, 2.0, 1, 2, Similar folders",
    "Mail: emails, 0, ?, 2, ?, Nothing to go by yet",
    "Shared drive: zip files, 1, 2.0, 0, 0, Similar folders",
  ]
  expect text(tab, ".about b") == "2"
  expect text(tab, ".about").ends_with(
    "open. A file’s pages are expected to need translating as often as the known pages do in its group of folders: those in English, or all the others."
  )
}

// Each duplicate in the practice trove has two copies, so that can't tell a count from a constant.
test "in a full-size trove, the tab and a document's own dialog agree on its copies" {
  tab = open_paused()
  tab.click("Duplicates")
  copies = tab.texts(css("tbody td:nth-child(2)")).filter_map(cell => cell.to_int())
  expect copies[0] > 2 and copies == copies.sorted().reversed() and copies.all(count => count > 1)
  tab.click(css("tbody tr:first-child .link"))
  expect text(tab, "dialog h3") == "Found in {copies[0]} places"
  expect tab.count(css(".locations li")) == copies[0]
}

test "duplicates sort by how urgent they are, and not by how that's spelled" {
  tab = open_paused()
  for folder in ["Hamburg server", "Chairman’s mail", "Chairman’s mail"] {
    tab.click("Promote {folder}")
  }

  tab.click("Duplicates")
  for order in [["Normal", "High", "Urgent"], ["Urgent", "High", "Normal"]] {
    tab.click(css("th button", text: "Priority"))
    var labels = tab.texts(css("tbody td:nth-child(4)"))
    while not tab.is_disabled("Next page") {
      tab.click("Next page")
      labels.append(tab.texts(css("tbody td:nth-child(4)")))
    }

    ranks = labels.filter_map(label => order.find(label))
    expect ranks == ranks.sorted() and Set.of(ranks).size == 3
  }
}
