import ./drawn { File, Setup }
import ./helpers { id_of, names, practice_pile, settle }

test "each worker takes a different document from the front of the queue" {
  pile = practice_pile()
  expect names(pile, queue(pile, :open))
    == ["voss.mbox", "payments.zip", "private.zip", "rios.mbox"]
  expect names(pile, in_hand(pile, starting_crew(), :open))
    == ["voss.mbox", "payments.zip", "private.zip"]
  expect in_hand(pile, starting_crew(), :translate).is_empty()
}

test "a duplicate jumps the queue when its other folder is promoted" {
  var pile = practice_pile()
  settle(edit pile, ["payments.zip", "rios.mbox", "Saludos.eml"])
  pile.set_priority(:finance, :high)
  expect names(pile, queue(pile, :scan))[..2] == ["receipt.tif", "contrato.tif"]
  pile.set_priority(:panama_mail, :urgent)
  expect names(pile, queue(pile, :scan))[..2] == ["contrato.tif", "receipt.tif"]
}

test "the line has each stage's queue in its order" (files: [File; 10], setup: Setup) {
  pile = setup.pile(files)
  for stage in Stage.all {
    expect line(pile).filter(id => pile.status(id) == :waiting(stage)) == queue(pile, stage)
  }
}

test "a job that changes hands carries on where it was" {
  var pile = practice_pile()
  mailbox = id_of(pile, "voss.mbox")
  for _ in 0..5 {
    work_a_minute(edit pile, [Worker { name: "Ada", stage: :open }])
  }

  for _ in 0..9 {
    work_a_minute(edit pile, [Worker { name: "Ada", stage: :scan }])
  }

  for _ in 0..2 {
    work_a_minute(edit pile, [Worker { name: "Bo", stage: :open }])
  }

  expect pile.status(mailbox) == :waiting(:open)
  work_a_minute(edit pile, [Worker { name: "Bo", stage: :open }])
  expect pile.status(mailbox) == :waiting(:index)
}

test "twelve workers spend only the minutes that each distinct document needs" {
  var pile = practice_pile(), minutes = [0, 0, 0, 0]
  for _ in 0..60 {
    for stage in Stage.all {
      minutes[stage.step] += in_hand(pile, starting_crew(), stage).size
    }

    work_a_minute(edit pile, starting_crew())
  }

  // Opening is two mailboxes, two zip files and three emails. Scanning is five pages.
  expect minutes == [16 + 6 + 3, 10, 3, 10]
  expect Folder.all.all(folder => pile.is_complete(folder))
}
