import ./helpers { practice_pile, settle }

test "what's unread inside a file is counted through the files that have been read" {
  var pile = practice_pile()
  settle(edit pile, ["voss.mbox", "The consultant.eml", "payments.zip", "ledger.xlsx"])

  // These are the mailbox, its two emails, the zip file and its two files. The first email and
  // the receipt are unread.
  expect pile.locations_in(:chairman).map(at => unread_inside(pile)[at]) == [2, 0, 1, 1, 0, 0]
}
