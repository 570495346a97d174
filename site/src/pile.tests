import ./helpers { id_of, names, practice_pile, settle, settle_all }

test "opening a file reveals what's directly inside it, and no more" {
  var pile = practice_pile()
  expect pile.known().size == 8
  expect names(pile, pile.known_in([:chairman])) == ["voss.mbox"]
  settle(edit pile, ["voss.mbox"])
  expect names(pile, pile.known_in([:chairman])) == ["voss.mbox", "Lunch.eml", "The consultant.eml"]
}

test "a duplicate that turns up late brings its contents, already read" {
  var pile = practice_pile()
  settle(edit pile, ["payments.zip", "ledger.xlsx", "receipt.tif", "voss.mbox", "Lunch.eml"])
  ledger = id_of(pile, "ledger.xlsx")
  expect pile.locations_of(ledger).size == 1 and not pile.is_complete(:chairman)
  settle(edit pile, ["The consultant.eml"])
  expect pile.locations_of(ledger).size == 2 and pile.is_complete(:chairman)
}

test "a folder waits for a scan that's four files deep" {
  var pile = practice_pile()
  settle(edit pile, ["voss.mbox", "Lunch.eml", "The consultant.eml", "payments.zip", "ledger.xlsx"])
  expect not pile.is_complete(:chairman)
  settle(edit pile, ["receipt.tif"])
  expect pile.is_complete(:chairman)
}

test "a retry reopens a complete folder until its new contents are read" {
  var pile = practice_pile()
  settle_all(edit pile)
  expect pile.is_complete(:finance)
  pile.retry(id_of(pile, "private.zip"))
  expect not pile.is_complete(:finance)
  settle(edit pile, ["private.zip"])
  expect not pile.is_complete(:finance)
  settle(edit pile, ["memo.pdf"])
  expect pile.is_complete(:finance)
}

test "a duplicate inherits a folder's priority once it's found there, and loses it with the folder" {
  var pile = practice_pile()
  contract = id_of(pile, "contrato.tif")
  pile.set_priority(:lisbon_files, :high)
  pile.set_priority(:panama_mail, :urgent)
  expect pile.priorities()[contract] == :high
  settle(edit pile, ["rios.mbox", "Saludos.eml"])
  expect pile.priorities()[contract] == :urgent
  pile.set_priority(:panama_mail, :normal)
  expect pile.priorities()[contract] == :high
}

test "a copy counts only once it's found, in the totals and in its folder's tree" {
  var pile = practice_pile()
  contract = id_of(pile, "contrato.tif")
  expect pile.copy_counts()[contract] == 1 and pile.duplicates().is_empty()
  expect pile.locations_in(:panama_mail).size == 1
  settle(edit pile, ["rios.mbox", "Saludos.eml"])
  expect pile.copy_counts()[contract] == 2 and pile.duplicates() == [contract]
  expect pile.locations_in(:panama_mail).size == 3
}
