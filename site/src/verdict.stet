// Every search's result is stated by this view, so none can be shown without its blind spot.
import ./caveats { beyond }
import ./desk
import ./search { Answer, Search }

pub view Verdict(asked: Search, answer: Answer, children: view()) {
  live hidden = desk.forecast.hidden_in(desk.pile, asked.scope())
  live counts = answer.tally
  live ready = desk.readiness_of(asked.scope())
  live retryable = desk.pile.retryable_in(asked.scope()).size

  <div class="verdict" class.empty-handed={answer.hits.is_empty()}>
    <p class="found">
      <span>
        <strong>{answer.headline()}</strong>
        " in {@counts.searchable.with_noun("searchable document", "searchable documents")}"
      </span>
      children()
    </p>
    <div class="sight" aria-hidden="true">
      <span class="seen" style.flex-grow={@counts.searchable}></span>
      <span class="unread" class.any={@counts.unread > 0} style.flex-grow={@counts.unread}></span>
      <span class="beyond" style.flex-grow={@hidden else 0}></span>
    </div>
    <p class="blind-spot">"{answer.blind_spot()}{beyond(@hidden, @counts)}"</p>
    <p class="ready">
      "{@ready.sentence(desk.shift.minute)}{failures(@counts.failed, @retryable)}"
    </p>
  </div>
}

// Ready isn't the same as read.
fn failures(failed: Int, retryable: Int) -> Text {
  if failed == 0 { return "" }
  " {failed.with_commas()} failed, and {retryable.with_commas()} can be retried."
}
