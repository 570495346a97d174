// The twelve folders that the leak arrived in, and the priorities that the editor can give them.

pub table Language | label: Str {
  english          | "English"
  portuguese       | "Portuguese"
  spanish          | "Spanish"
  french           | "French"
  german           | "German"
}

// Folders of one family are "similar", so the estimate learns about each from the others.
pub table Family | label: Str {
  mail           | "Mail"
  paper          | "Scanned paper"
  drive          | "Shared drive"
  backup         | "Backups"
}

pub table Folder | title: Str         | family: Family | language: Language {
  chairman       | "Chairman’s mail"  | :mail          | :english
  lisbon_files   | "Lisbon file room" | :paper         | :portuguese
  finance        | "Finance drive"    | :drive         | :english
  hamburg_server | "Hamburg server"   | :backup        | :german
  panama_mail    | "Panama mail"      | :mail          | :spanish
  dakar_permits  | "Dakar permits"    | :paper         | :french
  legal          | "Legal drive"      | :drive         | :english
  laptops        | "Old laptops"      | :backup        | :english
  lisbon_mail    | "Lisbon mail"      | :mail          | :portuguese
  panama_notary  | "Panama notary"    | :paper         | :spanish
  fleet          | "Fleet drive"      | :drive         | :german
  dakar_server   | "Dakar server"     | :backup        | :french
}

pub table Priority | label: Str | level: Int {
  normal           | "Normal"   | 0
  high             | "High"     | 1
  urgent           | "Urgent"   | 2
}

pub fn Priority.higher(self) -> Priority {
  if self == :normal { :high } else { :urgent }
}

pub fn Priority.lower(self) -> Priority {
  if self == :urgent { :high } else { :normal }
}
