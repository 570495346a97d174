// The wall of folders, with each one's progress and priority.
import icons { Icon }
import ./browsing
import ./desk
import ./folders { Folder, Priority }
import ./searching
import ./tally { Tally }
import ./tiles { TileKey, Tiles }

pub view Wall() {
  live wanted = if searching.answer is none { Folder.all.list() } else { searching.current.scope() }

  <TileKey/>
  <ul class="wall">
    // The practice trove leaves most folders empty.
    for folder in @wanted if not desk.pile.known_in([folder]).is_empty() {
      <FolderCard folder={folder}/>
    }
  </ul>
}

view FolderCard(folder: Folder) {
  live known = desk.pile.known_in([folder])
  live counts = tally.of(desk.pile, @known)
  live hidden = desk.forecast.hidden_in(desk.pile, [folder])
  live is_complete = desk.pile.is_complete(folder)
  live priority = desk.pile.folder_priority(folder)

  <li class="folder" data-folder={folder.name} data-priority={@priority.name}>
    <header>
      <h3><button class="plain" on.click={browsing.open_folder(folder)}>{folder.title}</button></h3>
      <PriorityButtons folder={folder} priority={@priority}/>
    </header>
    <Tiles known={@known} hidden={@hidden else 0}/>
    <p class="counts">
      <span>"{@counts.searchable} of {@counts.known()} searchable"</span>
      if @counts.failed > 0 { <span class="danger">"{@counts.failed} failed"</span> }
      if @counts.skipped > 0 { <span>"{@counts.skipped} skipped"</span> }
    </p>
    <p class="outlook" class.complete={@is_complete}>
      if @is_complete {
        <Icon name={icons.check}/>"Complete"
      } else {
        {outlook_text(@counts, @hidden)}
      }
      if @priority != :normal { <span class="level">{@priority.label}</span> }
    </p>
  </li>
}

fn outlook_text(counts: Tally, hidden: Int?) -> Text {
  expected = hidden else return "Size unknown"
  if expected > 0 { return "About {expected} more inside" }
  if counts.to_go() == 0 { "Not complete" } else { "{counts.to_go()} to go" }
}

view PriorityButtons(folder: Folder, priority: Priority) {
  <button
    class="ghost icon small"
    aria-label="Demote {folder.title}"
    data-tip="Demote"
    disabled={priority == :normal}
    on.click={desk.set_priority(folder, priority.lower())}
  >
    <Icon name={icons.arrow_down}/>
  </button>
  <button
    class="icon small"
    aria-label="Promote {folder.title}"
    data-tip="Promote"
    disabled={priority == :urgent}
    on.click={desk.set_priority(folder, priority.higher())}
  >
    <Icon name={icons.arrow_up}/>
  </button>
}
