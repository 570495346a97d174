// The wall of folders, each drawn with a tile for every document that it's known or expected to
// hold.
import icons { Icon }
import ./browsing
import ./desk
import ./folders { Folder, Priority }
import ./mosaic
import ./searching
import ./tally { Tally }
import ./wording

pub view Wall() {
  // The practice trove leaves most folders empty.
  live used = Folder.all.filter(folder => not desk.pile.known_in([folder]).is_empty())

  if searching.answer is not none {
    <SearchKey/>
  } else {
    <p class="key muted">
      "Each tile is a document that you can open, and each dot is one that’s expected. Promote a folder with ↑ to have it read first."
    </p>
  }
  <ul class="wall">
    for folder in @used { <FolderCard folder={folder}/> }
  </ul>
}

view SearchKey() {
  <p class="key">
    <strong>"What “{searching.current.query.trim()}” can see:"</strong>
    <span data-tone="hit">"a hit"</span>
    <span data-tone="miss">"searched"</span>
    <span data-tone="unread">"unread"</span>
    <span data-tone="failed">"failed, so unread too"</span>
    <span data-tone="expected">"expected"</span>
  </p>
}

view FolderCard(folder: Folder) {
  live known = desk.pile.known_in([folder])
  live counts = tally.of(desk.pile, @known)
  live hidden = desk.outlook.hidden_in(desk.pile, [folder])
  live is_complete = desk.pile.is_complete(folder)
  live priority = desk.pile.folder_priority(folder)

  <li
    class="folder"
    data-folder={folder.name}
    data-priority={@priority.name}
    class.left-out={searching.leaves_out(folder)}
  >
    <header>
      <h3><button class="plain" on.click={browsing.open_folder(folder)}>{folder.title}</button></h3>
      <PriorityButtons folder={folder} priority={@priority}/>
    </header>
    <Tiles folder={folder} known={@known} hidden={@hidden else 0}/>
    <p class="counts">
      <span>"{@counts.searchable} of {@counts.known()} searchable"</span>
      if @counts.failed > 0 { <span class="danger">"{@counts.failed} failed"</span> }
    </p>
    <p class="outlook" class.complete={@is_complete}>
      if @is_complete {
        <Icon name={icons.check}/>"Complete"
      } else {
        {outlook_text(@counts, @hidden)}
      }
      if @priority != :normal { <span class="level">{@priority.label}</span> }
    </p>
  </li>
}

fn outlook_text(counts: Tally, hidden: Int?) -> Text {
  expected = hidden else return "Size unknown"
  if expected > 0 { return "About {expected} more inside" }
  "{counts.unread - counts.failed} to go"
}

view PriorityButtons(folder: Folder, priority: Priority) {
  <button
    class="ghost icon small"
    aria-label="Demote {folder.title}"
    data-tip="Demote"
    disabled={priority == :normal}
    on.click={desk.set_priority(folder, priority.lower())}
  >
    <Icon name={icons.arrow_down}/>
  </button>
  <button
    class="icon small"
    aria-label="Promote {folder.title}"
    data-tip="Promote"
    disabled={priority == :urgent}
    on.click={desk.set_priority(folder, priority.higher())}
  >
    <Icon name={icons.arrow_up}/>
  </button>
}

// During a search, a tile shows what the search makes of its document, and not its stage.
fn tone_of(id: Size, folder: Folder) -> Text {
  status = desk.pile.status(id)
  if searching.answer is none or searching.leaves_out(folder) { return status.tone() }
  match status {
    :searchable => if searching.hits.has(id) { "hit" } else { "miss" }
    :waiting(_) => "unread"
    :failed(_) => "failed"
  }
}

view Tiles(folder: Folder, known: List<Size>, hidden: Int) {
  var pointed: Int? = none
  live tones = known.map(id => tone_of(id, folder)) + List.filled(hidden, "expected")
  live grid = mosaic.grid_for(@tones.size, if desk.is_practice { 3 } else { 14 })
  live pointed_id: Size? = if @pointed is some(position) { known.get(position) } else { none }

  fn position_of(event: PointerEvent) -> Int {
    @grid.position_at(event.x / event.width, event.y / event.height)
  }

  <div class="picture">
    <svg
      class="tiles"
      class.pointing={@pointed_id is not none}
      viewBox="0 0 {@grid.columns} {@grid.rows}"
      role="img"
      aria-label="The documents in {folder.title}"
      on.pointermove={@pointed = position_of(event)}
      on.pointerleave={@pointed = none}
      on.click={if known.get(position_of(event)) is some(id) { browsing.open_document(id) }}
    >
      for tone, path in @grid.paths(@tones) key tone { <path data-tone={tone} d={path}/> }
      if @pointed is some(position) and position < known.size {
        <path class="cursor" d={@grid.tile(position)}/>
      }
    </svg>
    if @pointed_id is some(id) {
      <p class="caption">
        <b>{desk.pile.trove.documents[id].name}</b>
        <span>{wording.status_text(desk.pile.status(id))}</span>
      </p>
    }
  </div>
}
