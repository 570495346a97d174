import test_tabs { css, open_tab, role, wait }
import ./steps { add_folder, open_paused, open_practice, run_out, search_in, step, text, weight }

with test_tabs

test "an empty result says how much is unread, and fills in as the work goes on" {
  tab = open_practice()
  tab.type("Search the trove", "halcyon")
  expect text(tab, ".results .found") == "No hits in 0 searchable documents"
  expect text(tab, ".results .blind-spot")
    == "8 known documents remain unread. 4 unopened files may hold more."
  step(tab, 4)
  expect text(tab, ".results .found") == "1 hit in 3 searchable documents"
  expect text(tab, ".hits small") == "Finance drive"
  run_out(tab)
  expect text(tab, ".hits .link") == "ledger.xlsx | contrato.tif"
  expect text(tab, ".hits small")
    == "Chairman’s mail and 1 other place | Lisbon file room and 1 other place, from Portuguese"
  expect text(tab, ".hits mark") == "Halcyon | Halcyon"
}

test "the example in README.md runs as shown" {
  tab = open_practice()
  tab.type("Search the trove", "Nightjar")
  expect tab.texts(css(".results .verdict p")) == [
    "No hits in 0 searchable documents",
    "8 known documents remain unread. 4 unopened files may hold more.",
    "Ready in at least 9 min, at Mon 08:09.",
  ]
  step(tab, 3)
  expect text(tab, ".results .ready").ends_with(" 3 failed, and 3 can be retried.")
  tab.click("Retry these")
  tab.click("Run")
  wait(10s)
  expect text(tab, ".clock") == "Mon 08:15" and text(tab, ".hits .link") == "memo.pdf"
  expect tab.texts(css(".results .verdict p")) == [
    "1 hit in 13 searchable documents",
    "1 known document remains unread.",
    "Ready now. 1 failed, and 1 can be retried.",
  ]
}

test "the folders' tiles show what a search hit, missed and couldn't read" {
  tab = open_practice()
  step(tab, 4)
  tab.type("Search the trove", "halcyon")
  expect tab.attribute(css("[data-folder=finance] [data-tone=hit]"), "d") == "M2.5 0.5h0"
  expect tab.attribute(css("[data-folder=finance] [data-tone=miss]"), "d") == "M0.5 0.5h0M1.5 0.5h0"
  expect tab.attribute(css("[data-folder=finance] [data-tone=unread]"), "d") == "M3.5 0.5h0"
  tab.press_in("Search the trove", "escape")
  expect tab.count(css(".tiles [data-tone=hit]")) == 0 and tab.value("Search the trove") == ""
}

test "a search can be narrowed to a folder, and still counts what's unread elsewhere" {
  tab = open_practice()
  step(tab, 8)
  tab.type("Search the trove", "halcyon")
  tab.type("Folders to search", "panama m")
  tab.click(role(:option, "Panama mail"))
  expect text(tab, ".results .found") == "No hits in 0 searchable documents"
  expect text(tab, ".results .blind-spot")
    == "1 known document remains unread in these folders, and 6 elsewhere. About 2 more are expected here."
  expect text(tab, ".folder h3, .key i") == "It leaves out 11 folders. | Panama mail"
}

test "an emptied search box keeps its folders, and Escape clears both" {
  tab = open_practice()
  run_out(tab)
  search_in(tab, "fuel", "Panama mail")
  tab.type("Search the trove", "")
  tab.type("Search the trove", "halcyon")
  expect text(tab, ".hits .link") == "contrato.tif"
  tab.type("Search the trove", "")
  tab.press("escape")
  tab.type("Search the trove", "halcyon")
  expect text(tab, ".hits .link") == "ledger.xlsx | contrato.tif"
}

test "a word that's only in the original language is shown there" {
  tab = open_practice()
  run_out(tab)
  tab.type("Search the trove", "DOLAR")
  expect text(tab, ".hits mark") == "dólar"
}

test "punctuation alone isn't a search" {
  tab = open_practice()
  tab.type("Search the trove", "?!")
  expect tab.is_visible("Type a word or a number to search for.")
    and tab.count(css(".results")) == 0
}

test "a long list of hits comes a page at a time, and survives a change of trove" {
  tab = open_tab("/")
  tab.type("Search the trove", "the")
  expect tab.count(css(".hits li")) == 20
  tab.click(css(".results > button:last-child"))
  wait(1s)
  expect tab.count(css(".hits li")) == 40
  tab.click("Start over")
  tab.click("With a tiny practice trove")
  expect text(tab, ".results .found") == "No hits in 0 searchable documents"
}

test "a search's bar is split into what's searchable, unread and expected" {
  tab = open_practice()
  step(tab, 8)
  tab.type("Search the trove", "halcyon")
  parts = ["seen", "unread", "beyond"]

  // No email has been opened yet, so the search offers no number for what's beyond.
  expect parts.filter_map(part => weight(tab, ".sight .{part}")) == [5, 7, 0]
  expect text(tab, ".results .blind-spot").ends_with("4 unopened files may hold more.")
  step(tab, 1)
  expect parts.filter_map(part => weight(tab, ".sight .{part}")) == [6, 6, 5]
}

test "a duplicate's hit names a folder that was searched" {
  tab = open_practice()
  run_out(tab)
  tab.click("“Halcyon”")
  expect text(tab, ".hits small").ends_with("Finance drive and 1 other place")
}

test "a search of all but one folder says what's unread in that one, and still does once saved" {
  tab = open_practice()
  tab.type("Search the trove", "unicorn")
  for folder in Folder.all {
    if folder == :lisbon_files { continue }
    add_folder(tab, folder.title)
  }

  sentence = "5 known documents remain unread in these folders, and 3 elsewhere."
  expect text(tab, ".results .blind-spot") == "{sentence} 4 unopened files may hold more."
  tab.click("Save")
  tab.click("Saved searches")
  expect text(tab, ".saved header small")
    == "11 folders | 4 folders | 3 folders | 3 folders | 3 folders | all folders"
  expect text(tab, ".saved li:first-child .blind-spot").starts_with(sentence)
}

test "a hit quotes the sentence that has the query's words" {
  tab = open_paused()
  tab.type("Search the trove", "the reef")
  expect text(tab, ".hits .link") == "crew-209.pdf"
  expect text(tab, ".hits p").ends_with(" dumped its sludge at night, near the reef.")
}

test "a sum that a document doesn't group is found however the query groups it" {
  tab = open_paused()
  expect text(tab, ".clock") == "Mon 10:10"
  for query in ["66700", "66,700", "66.700", "66 700"] {
    tab.type("Search the trove", query)
    expect text(tab, ".results .found") == "1 hit in 389 searchable documents"
    expect text(tab, ".results .blind-spot").starts_with("545 known documents remain unread.")
    expect text(tab, ".hits mark") == "66700"
  }
}

test "a grouped sum is found by its start, and is quoted as written and marked whole" {
  tab = open_practice()
  run_out(tab)
  for query in ["480000", "480,000", "480.000", "480 000", "fee 480000 €", "480", "48,000"] {
    tab.type("Search the trove", query)
    expect text(tab, ".hits .link") == "ledger.xlsx"
    expect text(tab, ".hits p") == "Consulting fee, Halcyon Holdings, 480,000."
    expect text(tab, ".hits mark")
      == if query.starts_with("fee") { "fee | 480,000" } else { "480,000" }
  }

  for query in ["000", "480,001"] {
    tab.type("Search the trove", query)
    expect text(tab, ".results .found strong") == "No hits"
    expect text(tab, ".results .blind-spot").starts_with("3 known documents remain unread.")
  }
}

test "Retry these retries just the search's own failures, for as long as it can" {
  tab = open_practice()
  run_out(tab)
  search_in(tab, "reef", "Lisbon file room")
  expect text(tab, ".results .ready") == "Ready now. 2 failed, and 2 can be retried."
  for _ in 0..2 {
    tab.click("Retry these")
    run_out(tab)
  }

  expect text(tab, ".results .ready") == "Ready now. 1 failed, and 0 can be retried."
  expect tab.is_disabled("Retry these") and text(tab, ".hits .link") == "fax.tif"
  tab.click(css("[role=tab]:nth-child(2)"))
  expect tab.texts(css("tbody tr")) == [
    "water-damaged.tif Lisbon file room Too smudged to read 3 of 3 Nothing left to try",
    "private.zip Finance drive Locked with a password 1 of 3 Common passwords Retry",
  ]
  search_in(tab, "reef", "Chairman’s mail")
  expect text(tab, ".results .ready") == "Ready now." and tab.is_disabled("Retry these")
}
