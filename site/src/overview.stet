// The answer to the page's title, in words and as a bar.
import ./desk
import ./tally { percent }
import ./trove { Stage }

pub view Overview() {
  live known = desk.totals.known()

  <section class="overview" aria-label="Overview">
    <div class="lede">
      <p class="share">"{percent(desk.totals.searchable, @known)}%"</p>
      <div>
        <h2>"of the {@known.with_commas()} documents we know about are searchable."</h2>
        <p class="caveat">{caveat()}</p>
      </div>
    </div>
    <Breakdown/>
  </section>
}

fn caveat() -> Text {
  hidden = desk.outlook.hidden()
  unguessable = desk.outlook.unguessable()
  share = percent(desk.totals.searchable, desk.totals.known() + hidden)
  if unguessable > 0 {
    files = unguessable.with_noun("unopened file has", "unopened files have")
    return "The real share may be far lower: {files} nothing to be compared with yet."
  }

  if hidden > 0 {
    return "Unopened files probably hold {hidden.with_commas()} more, so the real share is nearer {share}%."
  }

  if desk.totals.unopened == 0 { return "Every file has been opened, so the total is final." }
  "{desk.totals.unopened.with_noun("file is", "files are")} still unopened, and may hold more."
}

// The tone picks a color in the style sheet, which the folders' tiles share.
data Band { key tone: Text, label: Text, count: Int }

fn bands() -> List<Band> {
  var all = [Band { tone: "searchable", label: "Searchable", count: desk.totals.searchable }].list()
  for stage in reverse Stage.all {
    all.push(Band {
      tone: stage.name,
      label: stage.waiting,
      count: desk.totals.waiting[stage.step],
    })
  }

  all.push(Band { tone: "failed", label: "Failed", count: desk.totals.failed })
  if desk.totals.skipped > 0 {
    all.push(Band { tone: "skipped", label: "Skipped", count: desk.totals.skipped })
  }

  all.push(Band { tone: "expected", label: "Expected", count: desk.outlook.hidden() })
  all
}

view Breakdown() {
  live all = bands()

  <div class="bands" aria-hidden="true">
    for band in @all {
      if band.count > 0 {
        <span data-tone={band.tone} style.flex-grow={band.count}></span>
      }
    }
  </div>
  <dl class="legend">
    for band in @all {
      <div data-tone={band.tone}><dt>{band.label}</dt><dd>{band.count.with_commas()}</dd></div>
    }
  </dl>
}
