// The documents that have turned up more than once.
import fields
import extra/data_table
import ./desk
import ./document_view { DocumentLink }
import ./folders { Priority }
import ./time_text { duration_text }
import ./trove { Stage }
import ./wording

data Row { id: Size, name: Text, copies: Int, folders: Text, priority: Priority, status: Text }
Row is fields.Fields

fn all_rows() -> List<Row> {
  (copies, priorities) = (desk.pile.copy_counts(), desk.pile.priorities())
  desk.pile.duplicates().map(id => Row {
    id,
    name: desk.pile.trove.documents[id].name,
    copies: copies[id],
    folders: wording.folder_titles(desk.pile, id),
    priority: priorities[id],
    status: wording.status_text(desk.pile.status(id)),
  })
}

fn savings_text(rows: [Row]) -> Text {
  extra_copies = rows.sum(row => row.copies - 1)
  minutes = rows.sum(row => {
    (row.copies - 1) * Stage.all.sum(stage => desk.pile.trove.documents[row.id].minutes_at(stage))
  })

  "Skipping {extra_copies.with_noun("copy", "copies")} saves {duration_text(minutes)} of work."
}

pub view Duplicates() {
  live rows = all_rows()
  live columns = [
    data_table.column("name", "Document"),
    data_table.column("copies", "Copies", numeric: true),
    data_table.column("folders", "Found in"),
    data_table.column("priority", "Priority"),
    data_table.column("status", "Status"),
  ]
  live table = data_table.table(@rows, row => "{row.id}", @columns, default_sort: "-copies")

  <p class="about">
    "Each is processed once, at the highest priority among its folders. {savings_text(@rows)}"
  </p>
  <data_table.Table table={@table} label="Duplicates" empty="No duplicate has turned up yet.">
    view cell(row, field) {
      match field {
        "name" => <DocumentLink id={row.id}/>
        "priority" => "{row.priority.label}"
        else => "{@table.cell_text(row, field)}"
      }
    }
  </data_table.Table>
  <data_table.Footer table={@table}/>
}
