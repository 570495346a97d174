// The estimate's working, line by line.
import fields
import extra/data_table
import ./desk
import ./forecast { Guess }

data Row {
  files: Text,
  opened: Int,
  average: F64,
  unopened: Int,
  documents: Int,
  basis: Text,
  is_guessed: Bool,
}

Row is fields.Fields

fn row_for(guess: Guess) -> Row {
  Row {
    files: "{guess.family.label}: {guess.kind.plural}",
    opened: guess.opened,
    average: guess.average,
    unopened: guess.unopened,
    documents: guess.documents,
    basis: guess.basis.label,
    is_guessed: guess.basis != :nothing,
  }
}

pub view Estimate() {
  live columns = [
    data_table.column("files", "Files"),
    data_table.column("opened", "Opened", numeric: true),
    data_table.column("average", "Yield of each", numeric: true),
    data_table.column("unopened", "Still to open", numeric: true),
    data_table.column("documents", "Expected", numeric: true),
    data_table.column("basis", "Going by"),
  ]
  live table = data_table.table(desk.forecast.guesses.map(row_for), row => copy row.files, @columns)

  <p class="about">
    <span>
      "An unopened file is expected to hold as many new documents, at any depth, as those of its kind"
      " did in similar folders. That comes to " <b>{desk.forecast.hidden().with_commas()}</b>
      ", leaving out the files that were skipped or failed to open."
      " A file’s pages are expected to need translating as often as the known pages do in its group"
      " of folders: those in English, or all the others."
    </span>
  </p>
  <data_table.Table table={@table} label="The estimate">
    view cell(row, field) {
      match field {
        "average" | "documents" if not row.is_guessed => "?"
        "average" => "{row.average.to_fixed(1)}"
        else => "{@table.cell_text(row, field)}"
      }
    }
  </data_table.Table>
}
