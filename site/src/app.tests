import test_tabs { css, open_tab, wait }
import ./steps { card, is_in_sight, open_practice, run_out, step, text, weight }
import ./tile_steps { picture_size }

with test_tabs

test "the page opens on a trove that's being worked on, and its total keeps growing" {
  tab = open_tab("/")
  before = text(tab, ".lede h2")
  expect text(tab, ".clock") == "Mon 10:10"
  wait(4s)
  expect text(tab, ".clock") == "Mon 10:20" and text(tab, ".lede h2") != before
  tab.click("Pause")
  wait(4s)
  expect text(tab, ".clock") == "Mon 10:20"
  tab.click("16×")
  wait(1s)
  expect text(tab, ".clock") == "Mon 11:00"
}

test "Start over gives each kind of trove its own pictures, clock and deadlines" {
  tab = open_tab("/")
  expect picture_size(tab, :finance) == (28, 14)
  tab.click("Start over")
  tab.click("With a tiny practice trove")
  wait(2s)
  expect picture_size(tab, :finance) == (6, 3)
  expect text(tab, ".clock") == "Mon 08:00" and card(tab, "Inês", ".due") == "Mon 08:10"
  tab.click("Start over")
  tab.click("With a new trove")
  expect picture_size(tab, :finance) == (28, 14)
  expect text(tab, ".clock") == "Mon 10:10" and card(tab, "Inês", ".due") == "Mon 23:30"
  wait(2s)
  expect text(tab, ".clock") == "Mon 10:15"
}

test "the overview counts each document once, by how far it has come" {
  tab = open_practice()
  expect text(tab, ".legend dd") == "0 | 1 | 0 | 3 | 4 | 0 | 0"
  expect text(tab, ".caveat")
    == "The real share may be far lower: 4 unopened files have nothing to be compared with yet."

  // By now the first mailbox has given two emails, and the second is expected to do the same.
  step(tab, 8)
  expect text(tab, ".legend dd") == "5 | 1 | 0 | 0 | 3 | 3 | 2"
  expect text(tab, ".share") == "41%"

  run_out(tab)
  expect text(tab, ".legend dd") == "10 | 0 | 0 | 0 | 0 | 3 | 0"
  expect text(tab, ".share, .lede h2") == "76% | of the 13 documents we know about are searchable."
  expect text(tab, ".caveat") == "1 file is still unopened, and may hold more."
  expect tab.is_disabled("Step one minute")
}

test "the chart's lines end at the searchable, known and estimated totals" {
  tab = open_practice()
  step(tab, 8)

  // The axes run to 30 minutes and 20 documents, and the totals are 5, 12 and 14.
  expect text(tab, ".growth .tick") == "0 | 10 | 20 | Mon 08:00 | Mon 08:30"
  expect points(tab, "polygon.searchable").ends_with(" 72.0,112.5 72.0,150")
  expect points(tab, "polygon.known").starts_with("0,150 0.0,90.0 9.0,90.0 18.0,90.0 27.0,75.0 ")
  expect points(tab, "polygon.known").ends_with(" 72.0,60.0 72.0,150")
  expect points(tab, "polyline.expected").ends_with(" 72.0,45.0")
}

fn points(tab: test_tabs.BrowserTab, selector: Str) -> Text {
  tab.attribute(css(selector), "points") else ""
}

test "every tab fits a phone" {
  set_time_limit(120s)
  tab = open_tab("/")
  tab.resize(360, 740)
  tab.click("Pause")
  for number in 1..=4 {
    tab.click(css("[role=tab]:nth-child({number})"))
    expect not tab.overflows_horizontally(css("html"))
  }

  tab.click("“Halcyon”")
  expect not tab.overflows_horizontally(css("html"))
}

test "every dialog opens with its heading in sight, however small the window is" {
  set_time_limit(180s)
  tab = open_practice()
  run_out(tab)
  tab.type("Search the trove", "tanker")
  for (width, height) in [(320, 300), (390, 800), (800, 360), (1366, 650), (1920, 1080)] {
    tab.resize(width, height)
    for opener in ["contrato.tif", "Finance drive", "How it works"] {
      tab.press_in(opener, "enter")
      wait(1s)
      expect is_in_sight(tab, "dialog h2:first-child")
      tab.press("escape")
    }
  }
}

test "random use never breaks the page" {
  set_time_limit(180s)
  open_practice().run_random_steps(120)
}

test "the real share counts the expected documents, and so does the bar" {
  tab = open_practice()
  step(tab, 9)

  // The first mailbox has turned out to hold five documents, so the second should too.
  expect text(tab, ".share") == "50%"
  expect text(tab, ".caveat")
    == "Unopened files probably hold 5 more, so the real share is nearer 35%."
  tones = ["searchable", "index", "open", "failed", "expected"]
  expect tones.filter_map(tone => weight(tab, ".bands [data-tone={tone}]")) == [6, 2, 1, 3, 5]
}
