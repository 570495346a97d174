import ./crew
import ./drawn { File, all_known, model_pages, model_share, pile_of, shelves, twin_of }
import ./helpers { id_of, opening_pile, practice_pile, settle, settle_all }
import ./invent
import ./practice
import ./trove { Trove }

test "with nothing opened, the estimate admits that it has nothing to go by" {
  pile = practice_pile()
  expect (of(pile).hidden(), of(pile).unguessable()) == (0, 4)
  expect of(pile).hidden_in(pile, [:chairman]) is none
  expect of(pile).hidden_in(pile, [:lisbon_files]) == 0
  expect of(pile).minutes == [8 + 8 + 3 + 3, 4 + 2 + 2, 2, 8]
}

test "an unopened mailbox is expected to hold what a similar one did, at every depth" {
  var pile = practice_pile()
  settle(edit pile, ["voss.mbox", "Lunch.eml", "The consultant.eml", "payments.zip"])

  // The mailbox gave two emails, a zip file and its two files. The drive has opened no zip file
  // of its own, so its locked one is judged by that same zip file.
  expect of(pile).hidden_in(pile, [:panama_mail]) == 5
  expect of(pile).hidden_in(pile, [:finance]) == 2
  expect of(pile).hidden() == 7
  expect of(pile).guesses.map(guess => guess.basis) == [:similar, :similar, :similar, :other]

  // Each stage has the known work first, and then what's expected in the mailbox and the zip file.
  // Half of the mailbox's 4 pages should need translating, as half of Lisbon's do.
  expect of(pile).minutes == [11 + 5, 10 + 2 + 2, 2 + 2, 8 + 5 + 2]
}

test "some documents' workload has just their own work, and what's expected inside them" {
  var pile = practice_pile()
  mailbox = [id_of(pile, "rios.mbox")]
  expect of(pile).workload_of(pile, mailbox).is_too_low
  expect not of(pile).workload_of(pile, [id_of(pile, "fax.tif")]).is_too_low

  // The second mailbox takes 8 minutes to open and 1 to index, and should be like the first.
  settle(edit pile, ["voss.mbox", "Lunch.eml", "The consultant.eml", "payments.zip"])
  work = of(pile).workload_of(pile, mailbox)
  expect Stage.all.map(stage => work.minutes_at(stage)) == [8 + 5, 2, 2, 1 + 5]
  expect not work.is_too_low
}

test "a skipped file and what it should hold leave the estimate, but an opened one still guides it" {
  var pile = practice_pile()
  settle(edit pile, ["voss.mbox", "Lunch.eml", "The consultant.eml"])
  payments = id_of(pile, "payments.zip")
  for _ in 0..3 { pile.work_on([payments]) }
  pile.skip(payments)
  expect pile.status(payments) == :skipped(:index) and of(pile).hidden() == 5 + 2

  // What's left is the locked zip file, which should hold a spreadsheet and a scan, and 6 others.
  pile.skip(id_of(pile, "rios.mbox"))
  expect of(pile).hidden() == 2 and of(pile).hidden_in(pile, [:panama_mail]) == 0
  expect of(pile).minutes == [3, 10 + 2, 2, 7 + 2]
}

test "nothing is expected once all that can be opened has been" {
  var pile = practice_pile()
  settle_all(edit pile)
  expect of(pile).hidden() == 0 and of(pile).minutes == [0, 0, 0, 0]
}

fn two_mailboxes(emails_in_second: Int) -> Pile {
  var made = Trove()
  for (name, emails) in [("first", 3), ("second", emails_in_second)] {
    var contents = List<Size>()
    for _ in 0..emails {
      contents.push(made.add(Document { name: "mail", kind: :email }))
    }

    made.file(made.add(Document { name, kind: :mailbox, contents }), :chairman)
  }

  var pile = Pile(made)
  settle(edit pile, ["first"])
  pile
}

test "the estimate doesn't peek inside an unopened file" {
  expect of(two_mailboxes(0)) == of(two_mailboxes(50))
  expect of(two_mailboxes(50)).hidden() == 3
}

test "four hours in, the estimated total is within a fifth of the real one" {
  var pile = Pile(invent.trove(each(1..=4)))
  for _ in 0..240 { crew.work_a_minute(edit pile, crew.starting_crew()) }
  real = pile.trove.documents.size
  expect of(pile).hidden_in(pile, Folder.all) == of(pile).hidden()
  expect pile.known().size * 5 < real * 4
  expect (pile.known().size + of(pile).hidden() - real).abs() * 5 < real
}

test "a zip file inside a zip file doesn't send the estimate round in circles" {
  var made = Trove()
  inner = made.add(Document { name: "inner", kind: :archive })
  made.file(made.add(Document { name: "outer", kind: :archive, contents: [inner] }), :legal)
  var pile = Pile(made)
  settle(edit pile, ["outer"])
  expect of(pile).hidden() == 1
}

fn worked_on(take made: Trove, minutes: Int) -> Pile {
  var pile = Pile(made)
  for _ in 0..minutes { crew.work_a_minute(edit pile, crew.starting_crew()) }
  pile
}

fn translating(pile: Pile) -> Int { of(pile).minutes[Stage.translate.step] }

test "expected pages need translating as often as the known ones in their group of folders" {
  // rios.mbox should hold 4 pages, as voss.mbox did. Of Lisbon's 4 pages, 2 are in Portuguese.
  expect translating(worked_on(practice.trove(), 9)) == 2
  expect translating(opening_pile()) == 2196
}

test "in any pile, the translating that remains is what a slow model expects" (files: [File; 10]) {
  pile = pile_of(files)
  known = all_known(pile)
  var minutes = F64(
    pile.known().sum(id => pile.progress[id].minutes_left(pile.trove.documents[id], :translate))
  )
  for file in known.filter(it => it.status == :waiting(:open)) {
    pages = model_pages(known, file.folder.family, file.document.kind)
    minutes += pages * model_share(known, file.folder)
  }

  // Rounding once moves the total by half a minute at most.
  expect (F64(translating(pile)) - minutes).abs() < 0.500001
}

test "the estimate is the same whatever the documents that haven't been found are" (
  files: [File; 10],
  others: [File; 10],
) {
  pile = pile_of(files)
  twin = twin_of(files, others)
  expect of(twin) == of(pile)
  for folder in shelves {
    expect of(twin).hidden_in(twin, [folder]) == of(pile).hidden_in(pile, [folder])
  }
}

// An opened zip file that held 7 pages, and an unopened one in another folder.
fn two_zip_files(opened_in: Folder, unopened_in: Folder) -> Pile {
  var made = Trove()
  letter = made.add(Document { name: "a", kind: :letter, language: opened_in.language, pages: 7 })
  made.file(made.add(Document { name: "first", kind: :archive, contents: [letter] }), opened_in)
  made.file(made.add(Document { name: "second", kind: :archive }), unopened_in)
  var pile = Pile(made)
  settle(edit pile, ["first", "a"])
  pile
}

test "until a group of folders has a known page, it goes by their language" {
  expect translating(two_zip_files(:legal, :fleet)) == 7
  expect translating(two_zip_files(:fleet, :legal)) == 0
}

test "an unopened duplicate goes by its first copy, but in a folder by its first copy there" {
  var made = Trove()
  for (name, letters, folder) in [("small", 1, Folder.chairman), ("large", 3, :legal)] {
    var contents = List<Size>()
    for _ in 0..letters {
      contents.push(made.add(Document { name: "a", kind: :letter }))
    }

    made.file(made.add(Document { name, kind: :archive, contents }), folder)
  }

  twice = made.add(Document { name: "twice", kind: :archive })
  for folder in [Folder.chairman, :legal] { made.file(twice, folder) }
  var pile = Pile(made)
  settle(edit pile, ["small", "large"])
  expect of(pile).hidden() == 1 and of(pile).hidden_in(pile, [:chairman, :legal]) == 1
  expect of(pile).workload_of(pile, [twice]).minutes_at(:index) == 1 + 1
  expect of(pile).hidden_in(pile, [:legal]) == 3
}
