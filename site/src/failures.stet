// The list of files that couldn't be read, with their retries.
import fields
import icons { Icon }
import extra/data_table
import ./desk
import ./document_view { DocumentLink }
import ./wording

data Row { id: Size, name: Text, folder: Text, problem: Text, tries: Text, next: Text }
Row is fields.Fields

fn row_for(id: Size) -> Row {
  progress = desk.pile.progress[id]
  Row {
    id,
    name: desk.pile.trove.documents[id].name,
    folder: wording.folder_titles(desk.pile, id),
    problem: wording.status_text(progress.status),
    tries: wording.tries_text(progress),
    next: wording.next_try(progress),
  }
}

pub view Failures() {
  live columns = [
    data_table.column("name", "File"),
    data_table.column("folder", "Found in"),
    data_table.column("problem", "Problem"),
    data_table.column("tries", "Tries"),
    data_table.column("next", "Next try"),
    data_table.actions_column("Retry", width: 80),
  ]
  live table = data_table.table(desk.failures.map(row_for), row => "{row.id}", @columns)

  <div class="about">
    <p>
      "These don’t hold up their folders, but no search can see them. Each retry is slower than the last."
    </p>
    <button disabled={desk.retryable.is_empty()} on.click={desk.retry_all()}>
      <Icon name={icons.rotate_ccw}/>"Retry all"
    </button>
  </div>
  <data_table.Table table={@table} label="Failed files" empty="No file is listed as failed.">
    view cell(row, field) {
      match field {
        "name" => <DocumentLink id={row.id}/>
        "actions" => if desk.retryable.has(row.id) {
          <button class="small" aria-label="Retry {row.name}" on.click={desk.retry(row.id)}>
            "Retry"
          </button>
        }
        else => "{@table.cell_text(row, field)}"
      }
    }
  </data_table.Table>
  <data_table.Footer table={@table}/>
}
