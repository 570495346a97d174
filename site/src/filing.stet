// What a reporter filed, and the hits that have turned up since, which may call for a correction.
import icons { Icon }
import ./clicks
import ./desk
import ./document_view { DocumentLink }
import ./reporters { Reporter }
import ./search { Answer }

pub view Filing(reporter: Reporter, filed: Answer, answer: Answer) {
  var is_listed = false
  var gate = clicks.Gate(:list_them)
  live later = answer.hits_since(filed)

  <div class="filing">
    <p class="filed"><b>"Filed: {filed.headline()}."</b> " {filed.blind_spot()}"</p>
    if not @later.is_empty() {
      <p class="since">
        <span>"{@later.size.with_noun("hit has", "hits have")} turned up since."</span>
        <button
          class="small"
          aria-label="List them for {reporter.name}"
          aria-expanded={@is_listed}
          on.click={if @gate.admits(event) { @is_listed = not @is_listed }}
        >
          "List them"
          <Icon name={if @is_listed { icons.chevron_up } else { icons.chevron_down }}/>
        </button>
      </p>
    }
    if @is_listed {
      <ul class="later">
        for id in @later {
          <li>
            <DocumentLink id={id}/>
            <p>{desk.pile.trove.documents[id].excerpt(reporter.search.query)}</p>
          </li>
        }
      </ul>
    }
  </div>
}
