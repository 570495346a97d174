// One document: how far it has come, what it says, and every place where it has been found.
import icons { Icon }
import widgets/dialog
import ./browsing
import ./clicks
import ./desk
import ./marked { Marked }
import ./progress { Progress }
import ./trove { Document, Stage }
import ./wording

pub view DocumentDialog(id: Size) {
  live document = desk.pile.trove.documents[id]
  live progress = desk.pile.progress[id]

  <dialog.Dialog class="document" aria-label={@document.name} on.close={browsing.close_document()}>
    <header>
      <hgroup>
        <h2>{@document.name}</h2>
        <p class="muted">{description(@document)}</p>
      </hgroup>
      <button
        class="ghost icon"
        aria-label="Close the document"
        on.click={browsing.close_document()}
      >
        <Icon name={icons.x}/>
      </button>
    </header>
    <Route document={@document} progress={@progress}/>
    <Contents document={@document} progress={@progress}/>
    if @progress.status is :failed(_) {
      <p class="retry">
        <span>
          "Failed tries: {wording.tries_text(@progress)}. Next: {wording.next_try(@progress).lower_ascii()}."
        </span>
        if @progress.can_retry() {
          <button class="primary" on.click={desk.retry(id)}>"Retry"</button>
        }
      </p>
    }
    if not @progress.status.is_settled() { <Skipping id={id}/> }
    <Locations id={id}/>
  </dialog.Dialog>
}

// One button does both jobs, so that it keeps the focus.
view Skipping(id: Size) {
  var gate = clicks.Gate(:skip)
  live is_skipped = desk.pile.status(id) is :skipped(_)

  fn toggle() {
    if @is_skipped { desk.put_back(id) } else { desk.skip(id) }
  }

  <p class="skipping">
    <span role="status">
      if @is_skipped {
        <b>"Skipped"</b> ". It gets no work, and nothing waits for it."
      } else {
        "Not worth the wait? You can put it back later."
      }
    </span>
    <button on.click={if @gate.admits(event) { toggle() }}>
      if @is_skipped { "Put back" } else { "Skip" }
    </button>
  </p>
}

fn description(document: Document) -> Text {
  if not document.kind.has_pages() { return document.kind.noun }
  "{document.language.label} {document.kind.noun}, {Int(document.pages).with_noun("page", "pages")}"
}

view Route(document: Document, progress: Progress) {
  <ol class="route">
    for stage in Stage.all {
      if document.minutes_at(stage) == 0 { continue }
      has_passed = stage.step < progress.status.step()
      is_stopped = progress.status == :failed(stage) or progress.status == :skipped(stage)
      <li
        data-tone={
          if is_stopped {
            progress.status.tone()
          } else if has_passed {
            "searchable"
          } else {
            stage.name
          }
        }
      >
        {stage.title}
        <small>
          if has_passed { "done" } else if is_stopped { {progress.status.tone()} } else { "to do" }
        </small>
      </li>
    }
  </ol>
}

// A document's words stay hidden until a search could find them too.
view Contents(document: Document, progress: Progress) {
  if progress.status != :searchable {
    <div class="transcript redacted">
      <p>"Unread ({wording.status_text(progress.status).lower_ascii()}). No search can see it."</p>
    </div>
  } else if not document.english.is_empty() {
    <div class="transcript">
      <p><Marked text={document.english}/></p>
      if not document.original.is_empty() {
        <p class="original">
          <small>"In {document.language.label}"</small><Marked text={document.original}/>
        </p>
      }
    </div>
  }
  if progress.status.is_opened() and not document.contents.is_empty() {
    <p class="holds">"It holds {document.contents.size.with_noun("file", "files")}."</p>
  }
}

view Locations(id: Size) {
  live copies = desk.pile.locations_of(id)
  live priority = desk.pile.priorities()[id]

  <h3>"Found in {@copies.size.with_noun("place", "places")}"</h3>
  <ul class="locations">
    for at in @copies {
      <li>
        <span>{desk.pile.trove.path_to(at).join(" › ")}</span>
        <span class="badge">
          {desk.pile.folder_priority(desk.pile.trove.locations[at].folder).label}
        </span>
      </li>
    }
  </ul>
  if @copies.size > 1 {
    <p class="inherited">
      "It’s processed once, at the highest priority among these: " <b>{@priority.label}</b> "."
    </p>
  }
}

// A document's name, as a button that opens it.
pub view DocumentLink(id: Size) {
  <button class="link" on.click={browsing.open_document(id)}>
    <Marked text={desk.pile.trove.documents[id].name}/>
  </button>
}
