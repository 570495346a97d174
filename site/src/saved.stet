// The saved searches, each kept up to date with its hits and its blind spot.
import icons { Icon }
import ./clicks
import ./deadlines { Deadline }
import ./desk
import ./filing { Filing }
import ./search { Search }
import ./searching
import ./standings { DueAndStanding }
import ./verdict { Verdict }

pub view SavedSearches() {
  var bins = clicks.Gate(:bin)

  <h2>"Saved searches"</h2>
  <ul class="saved" tabindex="-1">
    for own in searching.own key own {
      <SavedSearch saved={own}>
        "Your own search"
        <button
          class="ghost icon small remove"
          aria-label="Remove {own.query}"
          on.click={if @bins.admits(event) { searching.remove(own) }}
        >
          <Icon name={icons.trash}/>
        </button>
      </SavedSearch>
    }
    for deadline in desk.shift.deadlines key deadline.reporter.name {
      reporter = deadline.reporter
      <SavedSearch saved={reporter.search} deadline={deadline}>
        <span><b>"{reporter.name}, {reporter.country}: "</b> <i>{reporter.question}</i></span>
      </SavedSearch>
    }
  </ul>
}

// Only a reporter's search has a deadline.
view SavedSearch(saved: Search, deadline: Deadline? = none, children: view()) {
  live answer = search.answer(desk.pile, saved)
  live new_hits = searching.new_hits(saved, @answer)

  fn open() {
    searching.open(saved)
    Window.focus("results")
  }

  <li>
    <header>
      <h3><button class="plain" on.click={open()}>"“{saved.query.trim()}”"</button></h3>
      <small>{scope_text(saved)}</small>
    </header>
    <p class="owner">children()</p>
    <Verdict asked={saved} answer={@answer}>
      if @new_hits > 0 { <mark>"{@new_hits.with_commas()} new"</mark> }
    </Verdict>
    if deadline is some(kept) {
      <p class="deadline">"Deadline " <DueAndStanding deadline={kept}/></p>
      if kept.filed is some(filed) {
        <Filing reporter={kept.reporter} filed={filed} answer={@answer}/>
      }
    }
  </li>
}

fn scope_text(saved: Search) -> Text {
  if saved.is_everywhere() {
    "all folders"
  } else {
    saved.scope().size.with_noun("folder", "folders")
  }
}
