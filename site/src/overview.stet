// The answer to the page's title, in words and as a bar.
import ./caveats
import ./desk
import ./tally { percent }
import ./trove { Stage }

pub view Overview() {
  live known = desk.totals.known()

  <section class="overview" aria-label="Overview">
    <div class="lede">
      <p class="share">"{percent(desk.totals.searchable, @known)}%"</p>
      <div>
        <h2>"of the {@known.with_commas()} documents we know about are searchable."</h2>
        <p class="caveat">
          {caveats.real_share(desk.forecast.hidden(), desk.forecast.unguessable(), desk.totals)}
        </p>
      </div>
    </div>
    <Breakdown/>
  </section>
}

// The tone picks a color in the style sheet, which the folders' tiles share.
data Band { key tone: Text, label: Text, count: Int }

fn bands() -> List<Band> {
  var all = [Band { tone: "searchable", label: "Searchable", count: desk.totals.searchable }].list()
  for stage in reverse Stage.all {
    all.push(Band {
      tone: stage.name,
      label: stage.waiting,
      count: desk.totals.waiting[stage.step],
    })
  }

  all.push(Band { tone: "failed", label: "Failed", count: desk.totals.failed })
  if desk.totals.skipped > 0 {
    all.push(Band { tone: "skipped", label: "Skipped", count: desk.totals.skipped })
  }

  all.push(Band { tone: "expected", label: "Expected", count: desk.forecast.hidden() })
  all
}

view Breakdown() {
  live all = bands()

  <div class="bands" aria-hidden="true">
    for band in @all {
      if band.count > 0 {
        <span data-tone={band.tone} style.flex-grow={band.count}></span>
      }
    }
  </div>
  <dl class="legend">
    for band in @all {
      <div data-tone={band.tone}><dt>{band.label}</dt><dd>{band.count.with_commas()}</dd></div>
    }
  </dl>
}
