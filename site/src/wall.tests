import test_tabs { BrowserTab, css }
import ./steps { add_folder, open_paused, open_practice, run_out, search_in, step, text }

with test_tabs

fn tiles(tab: BrowserTab, folder: Str, tone: Str) -> Text? {
  tab.attribute(css("[data-folder={folder}] path[data-tone={tone}]"), "d")
}

test "each folder says how much is searchable, and how much more it expects" {
  tab = open_practice()
  expect text(tab, ".outlook") == "Size unknown | 3 to go | Size unknown | Size unknown"
  step(tab, 8)
  expect text(tab, ".folder h3")
    == "Chairman’s mail | Lisbon file room | Finance drive | Panama mail"
  expect text(tab, ".outlook") == "Size unknown | Complete | Complete | About 2 more inside"
  expect text(tab, "[data-folder=finance] .counts span") == "4 of 5 searchable | 1 failed"
  expect tiles(tab, "panama_mail", "open") == "M0.5 0.5h0"
  expect tiles(tab, "panama_mail", "expected") == "M1.5 0.5h0M2.5 0.5h0"
  expect tiles(tab, "lisbon_files", "failed") == "M1.5 0.5h0M2.5 0.5h0"

  // The duplicates count in each of their folders.
  run_out(tab)
  expect text(tab, ".counts span:first-child")
    == "6 of 6 searchable | 1 of 3 searchable | 4 of 5 searchable | 3 of 3 searchable"
  expect text(tab, ".outlook") == "Complete | Complete | Complete | Complete"
}

test "a promoted folder is opened first" {
  tab = open_practice()
  for _ in 0..2 { tab.click("Promote Panama mail") }
  expect text(tab, ".level") == "Urgent" and tab.is_disabled("Promote Panama mail")
  tab.click("Demote Panama mail")
  expect text(tab, ".level") == "High"
  step(tab, 8)
  expect text(tab, "[data-folder=panama_mail] .counts") == "0 of 2 searchable"
}

test "failed files aren't among those that a folder has to go" {
  tab = open_practice()
  step(tab, 3)
  expect text(tab, ".outlook") == "Size unknown | 1 to go | 3 to go | Size unknown"
}

// A minute in, crew-2017-744.zip is unopened, and has been found in both folders.
test "each folder expects something inside an unopened duplicate, and a search of both does once" {
  tab = open_paused()
  step(tab, 1)
  expect text(tab, "[data-folder=hamburg_server] .outlook") == "About 39 more inside"
  expect text(tab, "[data-folder=legal] .outlook") == "About 119 more inside"
  search_in(tab, "rust", "Hamburg server")
  add_folder(tab, "Legal drive")
  expect text(tab, ".results .blind-spot").ends_with(" About 148 more are expected here.")
  expect text(tab, ".caveat")
    == "Unopened files probably hold 1,648 more, so the real share is nearer 15%."
}
