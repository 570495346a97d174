// A folder's picture, with a tile for each known document and a dot for each expected one.
import ./browsing
import ./desk { TroveKind }
import ./folders { Folder }
import ./mosaic
import ./searching
import ./wording

// During a search, a tile shows what the search makes of its document, and not its stage.
fn tone_of(id: Size) -> Text {
  status = desk.pile.status(id)
  if searching.answer is none { return status.tone() }
  match status {
    :searchable => if searching.hits.has(id) { "hit" } else { "miss" }
    :waiting(_) | :skipped(_) => "unread"
    :failed(_) => "failed"
  }
}

// A trove's pictures have one size, so that its folders can be compared by eye. 28 by 14 tiles hold
// nearly any full-size folder, and 6 by 3 hold any practice one, in tiles that are easy to follow.
table usual_rows(kind: TroveKind) -> Int {
  :full_size => 14
  :practice  => 3
}

// The picture is for the pointer. The keyboard reaches the same documents by the folder's tree.
pub view Tiles(known: List<Size>, hidden: Int) {
  var pointed: Int? = none

  // What was highlighted when the pointer was let go. A click can't go by its own position, which
  // the browser rounds, and a finger has left the picture by the time that its click comes.
  var chosen: Size? = none
  live tones = known.map(id => tone_of(id)) + List.filled(hidden, "expected")
  live grid = mosaic.grid_for(@tones.size, usual_rows(desk.trove_kind))
  live pointed_id: Size? = if @pointed is some(position) { known.get(position) } else { none }

  fn position_of(event: PointerEvent) -> Int {
    @grid.position_at(event.x / event.width, event.y / event.height)
  }

  <div class="picture">
    <svg
      class="tiles"
      class.pointing={@pointed_id is not none}
      viewBox="0 0 {@grid.columns} {@grid.rows}"
      role="presentation"
      on.pointerenter={@pointed = position_of(event)}
      on.pointermove={@pointed = position_of(event)}
      on.pointerleave={@pointed = none}
      on.pointerup={@chosen = @pointed_id}
      on.click={if @chosen.take() is some(id) { browsing.open_document(id) }}
    >
      for tone, path in @grid.paths(@tones) key tone { <path data-tone={tone} d={path}/> }
      if @pointed is some(position) and position < known.size {
        <path class="cursor" d={@grid.tile(position)}/>
      }
    </svg>
    if @pointed_id is some(id) {
      <p class="caption">
        <b>{desk.pile.trove.documents[id].name}</b>
        <span>{wording.status_text(desk.pile.status(id))}</span>
      </p>
    }
  </div>
}

// What the tiles mean, which changes during a search.
pub view TileKey() {
  if searching.answer is none {
    <p class="key muted">
      "Each tile is a document that you can open, and each dot is one that’s expected."
      " Promote a folder with ↑ to have it read first."
    </p>
  } else {
    left_out = Folder.all.size - searching.current.scope().size
    <p class="key">
      <strong>"What “{searching.current.query.trim()}” can see:"</strong>
      <span data-tone="hit">"a hit"</span>
      <span data-tone="miss">"searched"</span>
      <span data-tone="unread">"unread"</span>
      <span data-tone="failed">"failed, so unread too"</span>
      <span data-tone="expected">"expected"</span>
      if left_out > 0 {
        <i>"It leaves out {left_out.with_noun("folder", "folders")}."</i>
      }
    </p>
  }
}
