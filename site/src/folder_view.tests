import test_tabs { css, wait }
import ./helpers { names, practice_pile, settle_all }
import ./steps { open_practice, run_out, step, text }

with test_tabs

test "a folder's tree goes down through every layer, and marks the duplicates" {
  tab = open_practice()
  run_out(tab)
  tab.click("Chairman’s mail")
  expect text(tab, "dialog hgroup p") == "Complete: 6 searchable, 0 failed, 0 waiting."
  for name in ["The consultant.eml", "payments.zip"] { tab.click(css(".file .name", text: name)) }

  expect text(tab, ".file .name")
    == "voss.mbox | Lunch.eml | The consultant.eml | payments.zip | ledger.xlsx | receipt.tif"
  expect tab.count(css(".file .badge")) == 3
  tab.click(css(".file .name", text: "receipt.tif"))
  expect text(tab, ".transcript") == "Received with thanks: one consulting fee."
  tab.click("Close the document")
  expect tab.count(css(".file")) == 6
}

test "the tree shows nothing from inside a locked file, and follows the work while it's open" {
  tab = open_practice()
  tab.click("Run")
  tab.click("Finance drive")
  expect text(tab, "dialog hgroup p") == "Not complete: 0 searchable, 0 failed, 3 waiting."
  wait(10s)
  expect text(tab, ".file .name")
    == "budget.xlsx | payments.zip | ledger.xlsx | receipt.tif | private.zip"
  expect text(tab, ".file[data-tone=failed] small") == "Locked with a password"
}

test "a file that's been read says how much is still unread inside it" {
  tab = open_practice()
  step(tab, 9)
  tab.click("Chairman’s mail")

  // Both emails have just been opened, and the zip file in one was read in another folder.
  expect text(tab, ".file small") == "Searchable, 2 unread inside | To index | To index"
}

test "the keyboard can open a mailbox's own dialog, as a click on its tile does" {
  tab = open_practice()
  run_out(tab)
  tab.click("Chairman’s mail")
  tab.press_in(css("[role=tree]"), "tab")
  tab.press("enter")
  expect text(tab, "dialog.document h2") == "voss.mbox"
}

test "the keyboard alone opens every document that has a tile" {
  set_time_limit(120s)
  tab = open_practice()
  run_out(tab)
  var pile = practice_pile()
  settle_all(edit pile)
  tree = css("[role=tree]")
  for folder in Folder.all {
    wanted = names(pile, pile.known_in([folder]))
    if wanted.is_empty() { continue }
    tab.press_in(folder.title, "enter")
    var opened = List<Text>()
    for _ in wanted {
      rows = tab.count(css(".file"))
      tab.press_in(tree, "enter")

      // On a file that holds others, Enter folds or unfolds the row, and Tab goes to its button.
      if tab.count(css("dialog.document")) == 0 {
        if tab.count(css(".file")) < rows { tab.press("enter") }
        for key in ["tab", "enter"] { tab.press(key) }
      }

      opened.push(text(tab, "dialog.document h2"))
      expect opened == wanted[..opened.size]
      tab.press("escape")
      tab.press_in(tree, "down")
    }

    tab.press("escape")
  }
}
