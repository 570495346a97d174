// One folder, as a tree of all that's been found in it so far.
import icons { Icon }
import extra/tree_view
import extra/viewers/trees
import widgets/dialog
import ./browsing
import ./desk
import ./folders { Folder }
import ./nesting
import ./tally
import ./wording

// A row's id is the number of its location.
fn outline_of(folder: Folder) -> trees.Tree {
  (trove, copies) = (desk.pile.trove, desk.pile.copy_counts())
  trees.from_records(
    desk.pile.locations_in(folder),
    at => trees.Item {
      id: "{at}",
      label: trove.documents[trove.locations[at].document].name,
      detail: if copies[trove.locations[at].document] > 1 { "duplicate" } else { "" },
      starts_open: trove.locations[at].inside is none,
    },
    at => trove.locations[at].inside.map(outer => "{outer}"),
  )
}

fn location_of(row_id: Str) -> Size {
  Size.of(row_id.to_int() else -1) else panic("a row's id comes from outline_of")
}

fn document_of(row_id: Str) -> Size { desk.pile.trove.locations[location_of(row_id)].document }

fn summary(folder: Folder) -> Text {
  counts = tally.of(desk.pile, desk.pile.known_in([folder]))
  state = if desk.pile.is_complete(folder) { "Complete" } else { "Not complete" }
  skipped = if counts.skipped > 0 { "{counts.skipped} skipped, " } else { "" }
  "{state}: {counts.searchable} searchable, {counts.failed} failed, {skipped}{counts.to_go()} waiting."
}

pub view FolderSheet(folder: Folder) {
  live outline = outline_of(folder)
  live tree = tree_view.tree(@outline, on.select: browsing.open_document(document_of(value)))
  live unread_inside = nesting.unread_inside(desk.pile)

  <dialog.Sheet
    class="folder-sheet"
    side={:right}
    aria-label={folder.title}
    on.close={browsing.close_folder()}
  >
    <header>
      <hgroup>
        <h2>{folder.title}</h2>
        <p class="muted">{summary(folder)}</p>
      </hgroup>
      <button class="ghost icon" aria-label="Close the folder" on.click={browsing.close_folder()}>
        <Icon name={icons.x}/>
      </button>
    </header>
    <tree_view.Rows class="files" tree={@tree} label="Files in {folder.title}">
      view row(it) {
        <tree_view.TreeRow tree={@tree} row={it}>
          <File row={it} unread_inside={@unread_inside[location_of(it.id)]}/>

          // A click or Enter only folds a file that holds others, so this opens its dialog.
          view buttons() {
            if it.is_open is not none {
              <button
                class="ghost icon small"
                aria-label="Details of {it.label}"
                on.click={browsing.open_document(document_of(it.id))}
              >
                <Icon name={icons.info}/>
              </button>
            }
          }
        </tree_view.TreeRow>
      }
    </tree_view.Rows>
  </dialog.Sheet>
}

view File(row: tree_view.Row, unread_inside: Int) {
  live status = desk.pile.status(document_of(row.id))

  <span class="file" data-tone={@status.tone()}>
    <span class="name">{row.label}</span>
    if not row.detail.is_empty() { <span class="badge">{row.detail}</span> }
    <small>
      {wording.status_text(@status)}
      if unread_inside > 0 { <b>", {unread_inside} unread inside"</b> }
    </small>
  </span>
}
