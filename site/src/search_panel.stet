// The search box, and the results of what's in it.
import icons { Icon }
import text_search
import widgets/combobox
import ./desk
import ./document_view { DocumentLink }
import ./folders { Folder }
import ./marked { Marked }
import ./promotion
import ./saved { SavedSearches }
import ./search { Answer }
import ./searching
import ./verdict { Verdict }

const hits_at_a_time = 20

pub view SearchPanel() {
  <aside class="search-panel" aria-label="Searches">
    <div class="input">
      <Icon name={icons.search}/>
      <input
        id="query"
        aria-label="Search the trove"
        placeholder="Search the trove, such as for “rust”"
        autocomplete="off"
        value={searching.current.query}
        on.input={searching.set_query(value)}
        on.keydown.escape={searching.clear()}
      />
      if not searching.current.query.is_empty() {
        <button class="ghost icon small" aria-label="Clear the search" on.click={clear()}>
          <Icon name={icons.x}/>
        </button>
      }
    </div>
    if searching.answer is some(answer) {
      <FolderPicker/>
      <Results answer={answer}/>
    } else if not searching.current.query.is_blank() {
      <p class="muted">"Type a word or a number to search for."</p>
    } else {
      <SavedSearches/>
    }
  </aside>
}

fn clear() {
  searching.clear()
  Window.focus("query")
}

fn option_for(folder: Folder) -> combobox.Option {
  combobox.Option { value: folder.name, label: folder.title }
}

view FolderPicker() {
  var typed = ""
  live offered = Folder.all.filter(folder => text_search.contains(folder.title, @typed))

  <combobox.MultiSelect
    aria-label="Folders to search"
    placeholder={
      if searching.current.folders.is_empty() {
        "In all folders, or choose some"
      } else {
        "Add a folder"
      }
    }
    chosen={searching.current.folders.map(option_for)}
    options={@offered.map(option_for)}
    on.search={@typed = value}
    on.change={searching.set_folders(value.filter_map(option => Folder.from_name(option.value)))}
  />
}

view Results(answer: Answer) {
  live scope = searching.current.scope()

  <section id="results" class="results" aria-label="Results" tabindex="-1">
    <Verdict asked={searching.current} answer={answer}/>
    <div class="actions">
      <button class="small" on.click={clear()}>
        <Icon name={icons.arrow_left}/>"Saved searches"
      </button>
      <button
        class="small"
        disabled={searching.is_saved}
        on.click={searching.save(searching.current)}
      >
        <Icon name={icons.bookmark}/>
        if searching.is_saved { "Saved" } else { "Save" }
      </button>
      <button
        class="small"
        disabled={desk.pile.retryable_in(@scope).is_empty()}
        on.click={desk.retry_in(@scope)}
      >
        <Icon name={icons.rotate_ccw}/>"Retry these"
      </button>
    </div>
    // Promoting every folder would change nothing.
    if not searching.current.is_everywhere() { <Promote scope={@scope}/> }
    <Hits key={searching.current.query} ids={answer.hits}/>
  </section>
}

view Promote(scope: List<Folder>) {
  live is_enabled = not desk.shift.promotable(scope).is_empty()

  <div class="promote">
    <button class="small" disabled={not @is_enabled} on.click={desk.promote_all(scope)}>
      <Icon name={icons.arrow_up}/>"Promote folders"
    </button>
    if @is_enabled {
      <p class="price">
        {promotion.price(desk.shift, desk.forecast, scope).sentences(desk.shift.minute)}
      </p>
    }
  </div>
}

view Hits(ids: List<Size>) {
  var shown = hits_at_a_time

  <ul class="hits">
    for id in ids[..min(@shown, ids.size)] { <Hit id={id}/> }
  </ul>
  if ids.size > @shown {
    <button on.click={@shown += hits_at_a_time}>
      "Show more of the other {(ids.size - @shown).with_commas()}"
    </button>
  }
}

view Hit(id: Size) {
  document = desk.pile.trove.documents[id]
  copies = desk.pile.locations_of(id).map(at => desk.pile.trove.locations[at].folder)
  folder = copies.first_where(folder => searching.current.scope().has(folder)) else return

  <li>
    <DocumentLink id={id}/>
    <small>
      {folder.title}
      if copies.size > 1 {
        " and {(copies.size - 1).with_noun("other place", "other places")}"
      }
      if document.language != :english { ", from {document.language.label}" }
    </small>
    <p><Marked text={document.excerpt(searching.current.query)}/></p>
  </li>
}
