import test_tabs { css, role, wait }
import ./steps { card, open_practice, run_out, text }

with test_tabs

test "failed files are listed, and a retry reopens a complete folder until its contents are read" {
  tab = open_practice()
  tab.click("Failed")
  expect tab.is_visible("No file is listed as failed.") and tab.is_disabled("Retry all")
  run_out(tab)
  expect text(tab, "tbody .link") == "fax.tif | water-damaged.tif | private.zip"
  expect text(tab, "tbody tr:last-child td")
    == "private.zip | Finance drive | Locked with a password | 1 of 3 | Common passwords | Retry"
  tab.click("Pause")
  tab.click("Retry private.zip")
  expect text(tab, "tbody .link") == "fax.tif | water-damaged.tif"
  tab.click("Folders")
  expect text(tab, "[data-folder=finance] .outlook") == "About 2 more inside"
  run_out(tab)
  expect text(tab, "[data-folder=finance] .counts, [data-folder=finance] .outlook")
    == "6 of 6 searchable | Complete"
  expect card(tab, "Lucía", ".found strong") == "1 hit"
}

test "a file that's beyond repair stays listed, and stays in every blind spot" {
  tab = open_practice()
  run_out(tab)
  tab.click(role(:tab, "Failed 3"))
  for _ in 0..2 {
    tab.click("Retry all")
    wait(5s)
  }

  expect text(tab, "tbody td")
    == "water-damaged.tif | Lisbon file room | Too smudged to read | 3 of 3 | Nothing left to try | "
  expect tab.is_disabled("Retry all")
  expect card(tab, "Tom", ".blind-spot") == "1 known document remains unread."
  tab.click("water-damaged.tif")
  expect tab.count(css(".retry button")) == 0
}

test "a file can be retried from its own dialog, which follows it" {
  tab = open_practice()
  run_out(tab)
  tab.click(role(:tab, "Failed 3"))
  tab.click("fax.tif")
  tab.click(css(".retry button"))
  wait(5s)
  expect text(tab, ".transcript") == "Dump the sludge at night, well away from the reef."
}
