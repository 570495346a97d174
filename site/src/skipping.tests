// Skipping a file and putting it back, on the page.
import test_tabs { BrowserTab, css, wait }
import ./helpers { names, opening_pile, opening_shift, practice_pile }
import ./steps { card, open_paused, open_practice, rows, run_out, standing, step, text }
import ./tile_steps { Tile, tile_in }

with test_tabs

fn waiting(tab: BrowserTab, stage: Str) -> Text {
  text(tab, ".stage[data-tone={stage}] .work").cut(',').0
}

test "skipping a zip file of permits takes it out of every figure, until it's put back" {
  set_time_limit(120s)
  tab = open_paused()
  zip = tile_in(opening_pile(), :dakar_permits, "cargo-2018-763.zip")
  before = tab.screen()
  zip.press(tab, "Skip")
  expect waiting(tab, "open") == "50 waiting"
  expect text(tab, ".legend [data-tone=expected] dd") == "1,651"
  expect text(tab, ".finish") == "About 17 h 56 min to go, which is Tue 04:06."
  expect card(tab, "Moussa", ".ready")
    .contains("at Tue 04:00, but not complete: 1 file was skipped.")
  expect card(tab, "Katrin", ".ready").contains("at Mon 21:12.")

  zip.press(tab, "Put back")
  tab.hover(css("h1"))
  expect waiting(tab, "open") == "51 waiting"
  expect text(tab, ".legend [data-tone=expected] dd") == "1,687"
  expect text(tab, ".finish") == "About 18 h 42 min to go, which is Tue 04:52."
  expect tab.screen() == before
}

test "Lucía doesn't wait for the holiday photos, and promoting her folders doesn't bring them back" {
  set_time_limit(120s)
  tab = open_paused()
  zip = tile_in(opening_pile(), :legal, "holiday-photos.zip")
  zip.press(tab, "Skip")
  expect card(tab, "Lucía", ".ready")
    .starts_with("Ready in about 11 h 9 min, at Mon 21:19, but not complete: 1 file was skipped.")
  expect standing(tab, "Lucía") == "Running late"
  expect card(tab, "Moussa", ".ready").contains("at Tue 04:47.")
  tab.click("“Nightjar”")
  tab.click("Promote folders")
  expect text(tab, ".results .ready")
    .starts_with("Ready in about 3 h 10 min, at Mon 13:20, but not complete: 1 file was skipped.")
  expect standing(tab, "Lucía") == "On course"
  expect zip.caption(tab) == "Skipped"
}

test "a file that's in hand is dropped at once, and keeps its minutes" {
  set_time_limit(120s)
  tab = open_paused()
  image = tile_in(opening_pile(), :hamburg_server, "rios-547.img")
  expect text(tab, ".stage[data-tone=open] .current") == "rios-547.img"
  image.press(tab, "Skip")
  expect text(tab, ".stage[data-tone=open] .current") == "keller-2011.mbox"
  step(tab, 5)
  expect text(tab, "[data-folder=hamburg_server] .counts").contains(" of 121 searchable")
  image.press(tab, "Put back")
  step(tab, 1)
  expect image.caption(tab) == "To index"
  expect text(tab, "[data-folder=hamburg_server] .counts").contains(" of 132 searchable")
}

test "neither a retry nor a promotion brings a skipped scan back" {
  set_time_limit(120s)
  tab = open_paused()
  scan = tile_in(opening_pile(), :lisbon_files, "scan-2014-782.tif")
  scan.press(tab, "Skip")
  expect waiting(tab, "scan") == "222 waiting"
  tab.click(css("[role=tab]:nth-child(2)"))
  tab.click("Retry all")
  tab.click(css("[role=tab]:nth-child(1)"))
  for _ in 0..2 { tab.click("Promote Lisbon file room") }
  step(tab, 20)
  expect scan.caption(tab) == "Skipped"
  scan.press(tab, "Put back")
  step(tab, 1)
  expect text(tab, ".clock") == "Mon 10:31" and scan.caption(tab) == "To read"
  step(tab, 1)
  expect scan.caption(tab) == "To translate"
}

test "the files that were found inside a skipped one carry on" {
  set_time_limit(120s)
  (tab, pile) = (open_paused(), opening_pile())
  tile_in(pile, :hamburg_server, "voss-581.img").press(tab, "Skip")
  expect ["index", "scan", "translate"].map(stage => waiting(tab, stage))
    == ["222 waiting", "223 waiting", "43 waiting"]
  expect tile_in(pile, :hamburg_server, "scan-2020-950.tif").caption(tab) == "To read"
}

test "only a waiting file can be skipped, and only a skipped one put back" {
  set_time_limit(120s)
  (tab, pile) = (open_practice(), practice_pile())
  budget = tile_in(pile, :finance, "budget.xlsx")
  expect budget.buttons(tab) == "Skip"
  budget.press(tab, "Skip")
  expect waiting(tab, "index") == "0 waiting"
  expect text(tab, ".stage[data-tone=index] .current") == "Idle"
  step(tab, 2)
  expect budget.caption(tab) == "Skipped" and budget.buttons(tab) == "Put back"
  expect tile_in(pile, :lisbon_files, "fax.tif").buttons(tab) == "Retry"
  budget.press(tab, "Put back")
  step(tab, 1)
  expect budget.buttons(tab) == ""
  tab.type("Search the trove", "wages")
  expect text(tab, ".results .found strong") == "1 hit"
}

test "a retry that's skipped for a minute ends a minute later" {
  set_time_limit(120s)
  tab = open_practice()
  zip = tile_in(practice_pile(), :finance, "private.zip")
  step(tab, 3)

  // By now the two files in payments.zip have tiles before it.
  moved = Tile { ..zip, position: zip.position + 2 }
  for button in ["Retry", "Skip"] {
    moved.press(tab, button)
    step(tab, 1)
  }

  moved.press(tab, "Put back")
  step(tab, 4)
  expect text(tab, ".clock") == "Mon 08:09" and moved.caption(tab) == "To open"
  step(tab, 1)
  expect moved.caption(tab) == "To index"
}

fn skip_the_budget(tab: BrowserTab) {
  tab.click("Finance drive")
  tab.click(css(".file .name", text: "budget.xlsx"))
  tab.press_in("Skip", "enter")
}

test "the dialog and the tree say “Skipped”, and the button keeps the focus" {
  tab = open_practice()
  skip_the_budget(tab)
  expect text(tab, ".skipping b") == "Skipped" and tab.is_focused("Put back")
  expect text(tab, ".route small") == "skipped"
  expect text(tab, ".transcript") == "Unread (skipped). No search can see it."
  expect text(tab, ".file small") == "Skipped | To open | To open"
}

test "Start over or a reload forgets what was skipped" {
  set_time_limit(120s)
  tab = open_practice()
  skip_the_budget(tab)
  for _ in 0..2 { tab.press("escape") }
  expect waiting(tab, "index") == "0 waiting"
  tab.click("Start over")
  tab.click("With a tiny practice trove")
  expect waiting(tab, "index") == "1 waiting"

  tab.reload()
  tab.click("Pause")
  zip = tile_in(opening_pile(), :legal, "holiday-photos.zip")
  zip.press(tab, "Skip")
  tab.reload()
  tab.click("Pause")
  expect zip.caption(tab) == "To open"
}

test "a skipped file is counted as skipped and as unread, and not as waiting" {
  tab = open_practice()
  skip_the_budget(tab)
  expect text(tab, ".folder-sheet hgroup p")
    == "Not complete: 0 searchable, 0 failed, 1 skipped, 2 waiting."
  for _ in 0..2 { tab.press("escape") }
  expect text(tab, ".legend dd") == "0 | 0 | 0 | 3 | 4 | 0 | 1 | 0"
  expect tab.count(css("[data-folder=finance] path[data-tone=skipped]")) == 1
  step(tab, 3)
  expect text(tab, "[data-folder=finance] .counts span")
    == "0 of 5 searchable | 1 failed | 1 skipped"
  expect text(tab, "[data-folder=finance] .outlook") == "3 to go"
  tab.type("Search the trove", "wages")
  expect text(tab, ".results .blind-spot").starts_with("10 known documents remain unread.")
}

test "with only a skipped file left, the deadlines are met, but nothing is called complete or ready" {
  set_time_limit(120s)
  tab = open_practice()
  mailbox = tile_in(practice_pile(), :chairman, "voss.mbox")
  mailbox.press(tab, "Skip")
  run_out(tab)
  expect text(tab, ".finish, .ending h2")
    == "Nothing is waiting. | Nothing is waiting, after 11 min."
  expect tab.texts(css(".ending p")) == [
    "That isn’t the same as read: 3 files are listed as failed, and 3 can be retried.",
    "Not every folder is complete: 1 file was skipped, and can be put back.",
  ]
  expect text(tab, ".outlook") == "Not complete | Complete | Complete | Complete"
  expect card(tab, "Katrin", ".ready")
    == "Nothing left to wait for, but not complete: 1 file was skipped."
  expect standing(tab, "Katrin") == "On course"

  // The retries take the clock past Katrin's deadline, and open every file but the skipped one.
  for _ in 0..2 {
    tab.click("Retry them")
    wait(5s)
  }

  expect standing(tab, "Katrin") == "Deadline met"
  expect card(tab, "Katrin", ".blind-spot")
    == "1 known document remains unread in these folders, and 1 elsewhere. 1 unopened file may hold more."
  expect text(tab, ".caveat") == "1 file is still unopened, and may hold more."
  expect not tab.is_visible("Show what the reporters missed")

  mailbox.press(tab, "Put back")
  expect tab.count(css(".ending")) == 0
  wait(5s)
  expect text(tab, ".ending h2").starts_with("Every folder is complete")
  expect card(tab, "Katrin", ".ready") == "Ready now."
    and tab.is_visible("Show what the reporters missed")
}

test "the figures that six skipped zip files have shrunk say what they leave out" {
  set_time_limit(180s)
  (tab, pile) = (open_paused(), opening_pile())
  zips = names(pile, pile.known_in([:dakar_permits]))
    .filter(name => name.ends_with(".zip"))
    .map(name => tile_in(pile, :dakar_permits, name))
  for zip in zips { zip.press(tab, "Skip") }
  left_out = "That leaves out 6 skipped files, which may hold more."
  moussas = [
    "75 known documents remain unread in these folders, and 470 elsewhere. About 299 more are expected here. {left_out}",
    "Ready in about 13 h 57 min, at Tue 00:07, but not complete: 6 files were skipped.",
  ]
  expect [card(tab, "Moussa", ".blind-spot"), card(tab, "Moussa", ".ready")] == moussas
  expect text(tab, ".caveat")
    == "Unopened files probably hold 1,471 more, so the real share is nearer 16%. {left_out}"
  expect not card(tab, "Katrin").contains("skip")
  tab.click("“sludge reef”")
  expect tab.texts(css(".results .blind-spot, .results .ready")) == moussas

  tab.click("Saved searches")
  for zip in zips { zip.press(tab, "Put back") }
  expect not text(tab, ".saved, .overview").contains("skip")
}

test "a skipped scan holds nothing more, but it isn't complete" {
  set_time_limit(120s)
  (tab, pile) = (open_paused(), opening_pile())
  for name in ["cargo-2018-763.zip", "scan-2014-331.tif"] {
    tile_in(pile, :dakar_permits, name).press(tab, "Skip")
  }

  expect card(tab, "Tom", ".blind-spot")
    == "545 known documents remain unread. About 1,651 more are expected here. That leaves out 1 skipped file, which may hold more."
  expect card(tab, "Tom", ".ready")
    == "Ready in about 17 h 56 min, at Tue 04:06, but not complete: 2 files were skipped. 5 failed, and 5 can be retried."
}

test "no estimate leaves out a file that was opened before it was skipped" {
  set_time_limit(120s)
  tab = open_paused()
  tile_in(opening_pile(), :hamburg_server, "voss-581.img").press(tab, "Skip")
  expect not tab.screen().contains("That leaves out")
  expect card(tab, "Katrin", ".ready")
    == "Ready in about 11 h 49 min, at Mon 21:59, but not complete: 1 file was skipped. 2 failed, and 2 can be retried."
}

test "where no number is expected, a skipped file is just one of the unopened ones" {
  set_time_limit(120s)
  tab = open_practice()
  tile_in(practice_pile(), :finance, "private.zip").press(tab, "Skip")
  expect card(tab, "Lucía", ".ready").starts_with("Ready in at least ")
    and card(tab, "Lucía", ".ready").ends_with(", but not complete: 1 file was skipped.")
  expect not tab.screen().contains("That leaves out")
  run_out(tab)
  expect card(tab, "Lucía", ".blind-spot")
    == "1 known document remains unread in these folders, and 2 elsewhere. 1 unopened file may hold more."
  expect card(tab, "Lucía", ".ready")
    == "Nothing left to wait for, but not complete: 1 file was skipped."
}

test "a skipped duplicate leaves the estimate of both its folders, and each search counts it once" {
  set_time_limit(120s)
  var run = opening_shift(1)
  tab = open_paused()
  run.advance(1)
  step(tab, 1)
  tile_in(run.pile, :legal, "crew-2017-744.zip").press(tab, "Skip")
  for (folder, expected) in [("hamburg_server", 36), ("legal", 109)] {
    expect text(tab, "[data-folder={folder}] .counts span:last-child") == "1 skipped"
    expect text(tab, "[data-folder={folder}] .outlook") == "About {expected} more inside"
  }

  expect text(tab, ".legend [data-tone=skipped] dd") == "1"
  for (reporter, expected) in [("Katrin", "249"), ("Lucía", "390"), ("Tom", "1,645")] {
    expect card(tab, reporter, ".blind-spot").ends_with(
      " About {expected} more are expected here. That leaves out 1 skipped file, which may hold more."
    )
  }

  expect card(tab, "Tom", ".ready")
    == "Ready in about 18 h 27 min, at Tue 04:38, but not complete: 1 file was skipped. 5 failed, and 5 can be retried."
}

test "neither a price nor a wait for a worker mentions a skipped file, but the blind spot does" {
  set_time_limit(120s)
  tab = open_paused()
  tile_in(opening_pile(), :dakar_permits, "cargo-2018-763.zip").press(tab, "Skip")
  tab.click("“sludge reef”")
  expect text(tab, ".price")
    == "It would be ready at about Mon 15:20. Nobody would start running late."
  for _ in 0..9 { tab.click("Add a worker to Index") }
  expect text(tab, ".results .blind-spot").ends_with(
    " About 479 more are expected here. That leaves out 1 skipped file, which may hold more."
  )
  expect text(tab, ".results .blind-spot + .ready") == "Not ready until someone is on “Open”."
}

test "a skipped duplicate keeps both its folders from being complete, and is still listed" {
  set_time_limit(120s)
  tab = open_practice()
  tile_in(practice_pile(), :finance, "payments.zip").press(tab, "Skip")
  run_out(tab)
  expect text(tab, ".ending h2") == "Nothing is waiting, after 11 min."
  expect text(tab, ".folder h3")
    == "Chairman’s mail | Lisbon file room | Finance drive | Panama mail"
  expect text(tab, ".outlook") == "Not complete | Complete | Not complete | Complete"
  tab.click("Duplicates")
  expect rows(tab) == [
    "payments.zip, 2, Chairman’s mail, Finance drive, Normal, Skipped",
    "contrato.tif, 2, Lisbon file room, Panama mail, Normal, Searchable",
  ]
  expect text(tab, ".about").ends_with(" Skipping 2 copies saves 11 min of work.")
}

test "a double click on Skip or Put back is one press, and two separate presses do both" {
  set_time_limit(120s)
  tab = open_paused()
  tile_in(opening_pile(), :dakar_permits, "cargo-2018-763.zip").open(tab)
  wait(1s)
  tab.double_click("Skip")
  expect text(tab, ".skipping b") == "Skipped" and waiting(tab, "open") == "50 waiting"
  wait(1s)
  tab.double_click("Put back")
  expect waiting(tab, "open") == "51 waiting"
  for (button, count) in [("Skip", 50), ("Put back", 51)] {
    wait(1s)
    tab.click(button)
    expect waiting(tab, "open") == "{count} waiting"
  }
}
