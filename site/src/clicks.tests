// Which presses count, on each kind of button. saved.tests has the bins.
import test_tabs { BrowserTab, css, wait }
import ./steps { click_in_place, open_paused, open_practice, run_out, text }

with test_tabs

// The buttons whose second press undoes the first.
table Switch | selector: Str {
  pause      | ".play"
  list       | ".since button"
  skip       | ".skipping button"
}

// Opens the practice trove where the button shows.
fn Switch.reach(self, width: Int) -> BrowserTab {
  tab = open_practice()
  tab.resize(width, 800)
  match self {
    :pause => run_out(tab)
    :list => {
      run_out(tab)
      tab.click("Retry them")
      wait(5s)
    }
    :skip => {
      tab.click("Finance drive")
      tab.click(css(".file .name", text: "budget.xlsx"))
    }
  }

  wait(1s)
  tab
}

fn Switch.state(self, tab: BrowserTab) -> (Text, Text?) {
  (text(tab, @selector), tab.attribute(css(@selector), "aria-expanded"))
}

test "each counts a double click as one press, and separate presses one by one" {
  set_time_limit(180s)
  switch = each(Switch.all)
  (tab, button) = (switch.reach(1280), css(switch.selector))
  first = switch.state(tab)
  for is_back in [false, true] {
    tab.double_click(button)
    expect (switch.state(tab) == first) == is_back
    wait(1s)
  }

  for is_back in [false, true] {
    tab.click(button)
    expect (switch.state(tab) == first) == is_back
    wait(1s)
  }

  // A key counts however soon it comes.
  tab.click(button)
  for (key, is_back) in [("enter", true), ("enter", false), ("space", true), ("space", false)] {
    tab.press(key)
    expect (switch.state(tab) == first) == is_back
  }
}

// The tests' browser reports each of these presses as a first click.
test "two quick presses anywhere on Skip or Put back are one, by mouse or by finger" {
  set_time_limit(180s)
  (width, is_finger) = each((1280, false), (390, true))
  (tab, button) = (Switch.skip.reach(width), css(Switch.skip.selector))
  for across in [0.1, 0.5, 0.9] {
    for label in ["Put back", "Skip"] {
      (box, dialog) = (tab.bounding_box(button), css("dialog.document"))
      for _ in 0..2 {
        // The dialog may move between the presses, and the pointer doesn't.
        corner = tab.bounding_box(dialog)
        (x, y) = (box.x + across * box.width - corner.x, box.y + box.height / 2.0 - corner.y)
        if is_finger {
          tab.finger_down(dialog, x, y)
          tab.finger_up()
        } else {
          tab.point_at(dialog, x, y)
          click_in_place(tab)
        }

        wait(200ms)
      }

      expect tab.texts(button) == [label]
      wait(1s)
    }
  }
}

test "Step, Promote and + count both halves of a double click" {
  tab = open_paused()
  tab.double_click("Step one minute")
  expect text(tab, ".clock") == "Mon 10:12"
  tab.double_click("Promote Legal drive")
  expect text(tab, "[data-folder=legal] .level") == "Urgent"
  tab.double_click("Add a worker to Index")
  expect tab.count(css(".stage[data-tone=index] .worker")) == 5
}

test "Pause and List them count two quick clicks that the browser doesn't call a double click" {
  switch = each(Switch.pause, :list)
  tab = switch.reach(1280)
  first = switch.state(tab)
  for is_back in [false, true] {
    tab.click(css(switch.selector))
    expect (switch.state(tab) == first) == is_back
    wait(200ms)
  }
}

test "Skip's half second runs from the last click that counted, and never from a key" {
  set_time_limit(120s)
  (tab, button) = (Switch.skip.reach(1280), css(Switch.skip.selector))
  tab.press_in(button, "enter")
  for label in ["Skip", "Skip", "Put back"] {
    tab.click(button)
    expect tab.texts(button) == [label]
    wait(300ms)
  }
}
