import ./crew
import ./helpers { practice_pile, settle, settle_all }
import ./invent
import ./practice
import ./trove { Trove }

test "with nothing opened, the estimate admits that it has nothing to go by" {
  pile = practice_pile()
  expect (of(pile).hidden(), of(pile).unguessable()) == (0, 4)
  expect of(pile).hidden_in(pile, [:chairman]) is none
  expect of(pile).hidden_in(pile, [:lisbon_files]) == 0
  expect of(pile).minutes == [8 + 8 + 3 + 3, 4 + 2 + 2, 2, 8]
}

test "an unopened mailbox is expected to hold what a similar one did, at every depth" {
  var pile = practice_pile()
  settle(edit pile, ["voss.mbox", "Lunch.eml", "The consultant.eml", "payments.zip"])

  // The mailbox gave two emails, a zip file and its two files. The drive has opened no zip file
  // of its own, so its locked one is judged by that same zip file.
  expect of(pile).hidden_in(pile, [:panama_mail]) == 5
  expect of(pile).hidden_in(pile, [:finance]) == 2
  expect of(pile).hidden() == 7
  expect of(pile).guesses.map(guess => guess.basis) == [:similar, :similar, :similar, :other]

  // Each stage has the known work first, and then what's expected in the mailbox and the zip file.
  expect of(pile).minutes == [11 + 5, 10 + 2 + 2, 2, 8 + 5 + 2]
}

test "nothing is expected once all that can be opened has been" {
  var pile = practice_pile()
  settle_all(edit pile)
  expect of(pile).hidden() == 0 and of(pile).minutes == [0, 0, 0, 0]
}

fn two_mailboxes(emails_in_second: Int) -> Pile {
  var made = Trove()
  for (name, emails) in [("first", 3), ("second", emails_in_second)] {
    var contents = List<Size>()
    for _ in 0..emails {
      contents.push(made.add(Document { name: "mail", kind: :email }))
    }

    made.file(made.add(Document { name, kind: :mailbox, contents }), :chairman)
  }

  var pile = Pile(made)
  settle(edit pile, ["first"])
  pile
}

test "the estimate doesn't peek inside an unopened file" {
  expect of(two_mailboxes(0)) == of(two_mailboxes(50))
  expect of(two_mailboxes(50)).hidden() == 3
}

test "four hours in, the estimated total is within a fifth of the real one" {
  var pile = Pile(invent.trove(each(1..=4)))
  for _ in 0..240 { crew.work_a_minute(edit pile, crew.starting_crew()) }
  real = pile.trove.documents.size
  expect of(pile).hidden_in(pile, Folder.all) == of(pile).hidden()
  expect pile.known().size * 5 < real * 4
  expect (pile.known().size + of(pile).hidden() - real).abs() * 5 < real
}

test "a zip file inside a zip file doesn't send the estimate round in circles" {
  var made = Trove()
  inner = made.add(Document { name: "inner", kind: :archive })
  made.file(made.add(Document { name: "outer", kind: :archive, contents: [inner] }), :legal)
  var pile = Pile(made)
  settle(edit pile, ["outer"])
  expect of(pile).hidden() == 1
}

fn worked_on(take made: Trove, minutes: Int) -> Pile {
  var pile = Pile(made)
  for _ in 0..minutes { crew.work_a_minute(edit pile, crew.starting_crew()) }
  pile
}

fn translating(pile: Pile) -> Int { of(pile).minutes[Stage.translate.step] }

test "expected pages need translating as often as the known ones in their group of folders" {
  // rios.mbox should hold 4 pages, as voss.mbox did. Of Lisbon's 4 pages, 2 are in Portuguese.
  expect translating(worked_on(practice.trove(), 9)) == 2
  expect translating(worked_on(invent.trove(1), 130)) == 2196
}
