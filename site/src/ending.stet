// What's said once nothing is waiting.
import ./deadlines { Deadline }
import ./desk
import ./hindsight
import ./time_text { duration_text }

pub view Ending() {
  var is_revealed = false
  live failed = desk.totals.failed.with_noun("file is", "files are")
  live is_complete = desk.totals.is_settled()
  live met = deadlines.met_at_the_end(desk.shift.deadlines)

  <section class="ending" aria-label="The end">
    <header>
      <hgroup>
        <h2>
          if @is_complete { "Every folder is complete" } else { "Nothing is waiting" }
          ", after {duration_text(desk.shift.minute)}."
        </h2>
        if not desk.retryable.is_empty() {
          <p>
            "That isn’t the same as read: {@failed} listed as failed, and {desk.retryable.size} can be retried."
          </p>
        } else if @is_complete {
          <p>"{@failed} beyond repair. A real newsroom would never learn what was lost."</p>
        }
        if not @is_complete {
          <p>
            "Not every folder is complete: {desk.totals.skipped.with_noun("file was", "files were")} skipped, and can be put back."
          </p>
        }
      </hgroup>
      if not desk.retryable.is_empty() {
        <button class="primary" on.click={desk.retry_all()}>"Retry them"</button>
      } else if @is_complete and not @is_revealed {
        <button class="primary" on.click={@is_revealed = true}>
          "Show what the reporters missed"
        </button>
      }
    </header>
    <div class="met">
      "{@met} of {desk.shift.deadlines.size} deadlines {if @met == 1 { "was" } else { "were" }} met."
    </div>
    if @is_revealed {
      <ul>
        for deadline in desk.shift.deadlines key deadline.reporter.name {
          <Missed deadline={deadline}/>
        }
      </ul>
    }
  </section>
}

view Missed(deadline: Deadline) {
  live missed = hindsight.missed_by(desk.pile, deadline.reporter.search, deadline.filed)

  <li>
    reporter = deadline.reporter
    if @missed.first() is some(id) {
      document = desk.pile.trove.documents[id]
      <b>"{reporter.name} missed {@missed.size.with_noun("document", "documents")}."</b>
      " {document.name} says: " <q>{document.excerpt(reporter.search.query)}</q>
    } else {
      "{reporter.name} missed nothing in the folders searched."
    }
  </li>
}
