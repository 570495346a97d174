import test_tabs { BrowserTab, css, open_tab, wait }
import ./steps { card, open_paused, open_practice, run_out, step, text }

with test_tabs

test "what was missed is only revealed once there's nothing left to retry" {
  tab = open_practice()
  expect tab.count(css(".ending")) == 0
  run_out(tab)
  expect text(tab, ".ending h2") == "Every folder is complete, after 14 min."
  expect text(tab, ".ending p").ends_with("3 files are listed as failed, and 3 can be retried.")
  for _ in 0..2 {
    expect not tab.is_visible("Show what the reporters missed")
    tab.click("Retry them")
    wait(5s)
  }

  // Lucía has filed before her hit is read, and Tom's deadline never comes.
  expect text(tab, ".ending h2") == "Every folder is complete, after 27 min."
  tab.click("Show what the reporters missed")
  expect tab.texts(css(".ending li")) == [
    "Inês missed nothing in the folders searched.",
    "Moussa missed nothing in the folders searched.",
    "Katrin missed nothing in the folders searched.",
    "Lucía missed 1 document. memo.pdf says: Project Nightjar must never appear in the accounts.",
    "Tom missed 1 document. water-damaged.tif says: Senator Quill has agreed to the terms.",
  ]
}

test "after the last retry the total is final, and the ending counts what's beyond repair" {
  tab = open_practice()
  run_out(tab)
  for _ in 0..2 {
    tab.click("Retry them")
    run_out(tab)
  }

  expect text(tab, ".share, .lede h2") == "92% | of the 14 documents we know about are searchable."
  expect text(tab, ".caveat") == "Every file has been opened, so the total is final."
  expect text(tab, ".ending p")
    == "1 file is beyond repair. A real newsroom would never learn what was lost."
  expect text(tab, ".ending .met") == "4 of 5 deadlines were met."
}

// Runs to the end, retries for as long as it can, and returns what each reporter missed.
fn play_out(tab: BrowserTab) -> List<Text> {
  tab.click("16×")
  wait(60s)
  while tab.is_visible("Retry them") {
    tab.click("Retry them")
    wait(10s)
  }

  tab.click("Show what the reporters missed")
  tab.texts(css(".ending li"))
}

test "a reporter who filed every hit missed nothing" {
  tab = open_practice()
  step(tab, 3)
  tab.click("“Nightjar”")
  tab.click("Retry these")
  tab.click("Saved searches")
  expect play_out(tab)[3..] == [
    "Lucía missed nothing in the folders searched.",
    "Tom missed 1 document. water-damaged.tif says: Senator Quill has agreed to the terms.",
  ]
  expect card(tab, "Lucía", ".filed b") == "Filed: 1 hit."
}

test "with no steering, the hits that turned up after a filing were missed" {
  set_time_limit(180s)
  tab = open_paused()
  missed = play_out(tab)
  expect text(tab, ".ending h2") == "Every folder is complete, after 22 h 15 min."
  expect missed[0].starts_with("Inês missed 2 documents. ")
  expect missed[1].starts_with("Moussa missed 5 documents. ")
  expect missed[2] == "Katrin missed nothing in the folders searched."
  expect missed[3].starts_with("Lucía missed 1 document. eyes-only.pdf says: ")
  expect missed[4].starts_with("Tom missed 1 document. scan-1998-004.tif says: ")
}

test "the full-size trove can be played to its end" {
  set_time_limit(180s)
  tab = open_tab("/")
  tab.click("Balance workers")
  expect text(tab, ".finish") == "About 14 h 2 min to go, which is Tue 00:12."
  tab.click("16×")
  wait(40s)

  // So that promise was 69 minutes late.
  expect text(tab, ".clock, .ending h2")
    == "Mon 23:03 | Every folder is complete, after 15 h 3 min."
  expect tab.count(css(".outlook.complete")) == 12
  expect card(tab, "Lucía", ".found strong") == "No hits"
  for _ in 0..2 {
    tab.click("Retry them")
    wait(10s)
  }

  expect text(tab, ".saved .found strong").ends_with("1 hit | No hits")
  beyond_repair = text(tab, ".legend [data-tone=failed] dd")
  expect card(tab, "Tom", ".blind-spot")
    .starts_with("{beyond_repair} known documents remain unread.")
}

test "with some steering all five deadlines are met, counting two that never come" {
  set_time_limit(180s)
  tab = open_paused()
  tab.click("Balance workers")
  for query in ["“sludge reef”", "“Nightjar”"] {
    tab.click(query)
    tab.click("Promote folders")
    tab.click("Saved searches")
  }

  for (reporter, time) in [
    ("Inês", "Tue 00:12"),
    ("Moussa", "Mon 16:46"),
    ("Katrin", "Mon 20:02"),
    ("Lucía", "Mon 16:49"),
    ("Tom", "Tue 00:12"),
  ] {
    expect card(tab, reporter, ".ready").contains(", at {time}.")
  }

  expect text(tab, ".standings .standing")
    == "Running late | On course | On course | On course | On course"
  tab.click("16×")
  wait(40s)
  expect text(tab, ".clock, .ending .met") == "Mon 23:03 | 5 of 5 deadlines were met."
  expect text(tab, ".standings .standing")
    == "On course | Deadline met | Deadline met | Deadline met | On course"
  expect tab.count(css(".filed")) == 3
}
