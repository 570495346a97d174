// A trove that's small enough to follow by eye, or to work out by hand.
//
//   Chairman’s mail    voss.mbox > Lunch.eml
//                                > The consultant.eml > payments.zip > ledger.xlsx, receipt.tif
//   Lisbon file room   contrato.tif, fax.tif (smudged), water-damaged.tif (beyond repair)
//   Finance drive      budget.xlsx, payments.zip (a duplicate), private.zip (locked) > memo.pdf
//   Panama mail        rios.mbox > Saludos.eml > contrato.tif (a duplicate)
import ./trove { Damage, Document, Trove }

pub fn trove() -> Trove {
  var made = Trove()
  payments = add_payments(edit made)
  contract = made.add(Document {
    name: "contrato.tif",
    kind: :scan,
    language: :portuguese,
    pages: 2,
    english: "Halcyon Holdings will buy the old tanker for one dollar.",
    original: "A Halcyon Holdings comprará o velho petroleiro por um dólar.",
  })

  file_chairmans_mail(edit made, payments)
  file_paper(edit made, contract)
  file_finance(edit made, payments)
  file_panama_mail(edit made, contract)
  made
}

fn add_payments(edit made: Trove) -> Size {
  ledger = made.add(Document {
    name: "ledger.xlsx",
    kind: :sheet,
    english: "Consulting fee, Halcyon Holdings, 480,000.",
  })

  receipt = made.add(Document {
    name: "receipt.tif",
    kind: :scan,
    english: "Received with thanks: one consulting fee.",
  })

  made.add(Document { name: "payments.zip", kind: :archive, contents: [ledger, receipt] })
}

fn file_chairmans_mail(edit made: Trove, payments: Size) {
  lunch = made.add(Document { name: "Lunch.eml", kind: :email, english: "Lunch on Friday?" })
  consultant = made.add(Document {
    name: "The consultant.eml",
    kind: :email,
    english: "The figures are attached. Please don’t forward them.",
    contents: [payments],
  })

  mailbox = made.add(Document { name: "voss.mbox", kind: :mailbox, contents: [lunch, consultant] })
  made.file(mailbox, :chairman)
}

fn file_paper(edit made: Trove, contract: Size) {
  fax = made.add(Document {
    name: "fax.tif",
    kind: :scan,
    english: "Dump the sludge at night, well away from the reef.",
    damage: Damage { stage: :scan, failures: 1 },
  })

  ruined = made.add(Document {
    name: "water-damaged.tif",
    kind: :scan,
    english: "Senator Quill has agreed to the terms.",
    damage: Damage { stage: :scan, failures: 99 },
  })

  for id in [contract, fax, ruined] { made.file(id, :lisbon_files) }
}

fn file_finance(edit made: Trove, payments: Size) {
  budget = made.add(Document { name: "budget.xlsx", kind: :sheet, english: "Fuel, wages, paint." })
  memo = made.add(Document {
    name: "memo.pdf",
    kind: :letter,
    english: "Project Nightjar must never appear in the accounts.",
  })

  private = made.add(Document {
    name: "private.zip",
    kind: :archive,
    damage: Damage { stage: :open, failures: 1 },
    contents: [memo],
  })

  for id in [budget, payments, private] { made.file(id, :finance) }
}

fn file_panama_mail(edit made: Trove, contract: Size) {
  greeting = made.add(Document {
    name: "Saludos.eml",
    kind: :email,
    language: :spanish,
    english: "Here is the signed contract.",
    original: "Aquí está el contrato firmado.",
    contents: [contract],
  })

  mailbox = made.add(Document { name: "rios.mbox", kind: :mailbox, contents: [greeting] })
  made.file(mailbox, :panama_mail)
}
