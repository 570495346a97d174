import test_tabs { css }
import ./helpers { practice_pile }
import ./steps { open_practice, run_out, step, text }
import ./tile_steps { tile_in }

with test_tabs

test "a duplicate lists every location, and the priority that it inherits" {
  tab = open_practice()
  run_out(tab)
  for _ in 0..2 { tab.click("Promote Panama mail") }
  tab.type("Search the trove", "tanker")
  tab.click("contrato.tif")
  expect text(tab, ".locations span")
    == "Lisbon file room | Normal | Panama mail › rios.mbox › Saludos.eml | Urgent"
  expect text(tab, ".inherited b") == "Urgent"
  expect text(tab, ".transcript mark") == "tanker" and text(tab, ".original").contains("petroleiro")
  tab.press("escape")
  expect tab.count(css("dialog")) == 0 and tab.value("Search the trove") == "tanker"
}

test "a tile opens its document, which gives nothing away while it's unread" {
  tab = open_practice()
  step(tab, 4)
  tile_in(practice_pile(), :lisbon_files, "contrato.tif").open(tab)
  expect text(tab, "dialog hgroup > *") == "contrato.tif | Portuguese scan, 2 pages"
  expect text(tab, ".route small") == "done | to do | to do"
  expect text(tab, ".transcript") == "Unread (to translate). No search can see it."
  expect text(tab, "dialog h3") == "Found in 1 place"
}
