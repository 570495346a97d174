// What's said once every folder is complete.
import ./deadlines
import ./desk
import ./hindsight
import ./reporters { Reporter }
import ./shift { duration_text }

pub view Ending() {
  var is_revealed = false
  live failed = desk.totals.failed.with_noun("file is", "files are")
  live met = deadlines.met_at_the_end(desk.shift.deadlines)

  <section class="ending" aria-label="The end">
    <header>
      <hgroup>
        <h2>"Every folder is complete, after {duration_text(desk.shift.minute)}."</h2>
        if desk.retryable.is_empty() {
          <p>"{@failed} beyond repair. A real newsroom would never learn what was lost."</p>
        } else {
          <p>
            "That isn’t the same as read: {@failed} listed as failed, and {desk.retryable.size} can be retried."
          </p>
        }
      </hgroup>
      if not desk.retryable.is_empty() {
        <button class="primary" on.click={desk.retry_all()}>"Retry them"</button>
      } else if not @is_revealed {
        <button class="primary" on.click={@is_revealed = true}>
          "Show what the reporters missed"
        </button>
      }
    </header>
    <div class="met">
      "{@met} of {desk.shift.deadlines.size} deadlines {if @met == 1 { "was" } else { "were" }} met."
    </div>
    if @is_revealed {
      <ul>
        for reporter in reporters.all { <Missed reporter={reporter}/> }
      </ul>
    }
  </section>
}

view Missed(reporter: Reporter) {
  live missed = hindsight.missed_by(desk.pile, reporter.search)

  <li>
    if @missed.first() is some(id) {
      document = desk.pile.trove.documents[id]
      <b>"{reporter.name} missed {@missed.size.with_noun("document", "documents")}."</b>
      " {document.name} says: " <q>{document.excerpt(reporter.search.query)}</q>
    } else {
      "{reporter.name} missed nothing in the folders searched."
    }
  </li>
}
