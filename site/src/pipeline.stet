// The four stages, with their workers, who can be dragged from one to another.
import icons { Icon }
import extra/sortable
import ./crew { Worker }
import ./desk
import ./staffing
import ./time_text { clock_text, duration_text }
import ./trove { Stage }

live slowest = staffing.slowest(desk.pile, desk.shift.workers, desk.forecast.minutes)
live in_hand = Stage.all.map(stage => crew.in_hand(desk.pile, desk.shift.workers, stage))
live teams = Stage.all.map(stage => desk.shift.workers.filter(worker => worker.stage == stage))

pub view Pipeline() {
  live board = sortable.board(
    @teams,
    worker => copy worker.name,
    worker => copy worker.name,
    flow: :across,
    on.move: desk.move_worker(value),
  )

  <section class="pipeline" aria-label="Workers">
    <header>
      <h2>"Workers"</h2>
      <p class="finish">{finish_text()}</p>
      <button class="small" disabled={desk.is_finished} on.click={desk.balance_workers()}>
        <Icon name={icons.scale}/>"Balance workers"
      </button>
    </header>
    <div class="stages">
      for stage in Stage.all {
        <div class="stage" data-tone={stage.name}>
          <StageHeading stage={stage}/>
          <sortable.Column class="team" board={@board} index={stage.step} label={stage.title}>
            view row(worker) { <Badge worker={worker}/> }
          </sortable.Column>
          <StageWork stage={stage}/>
        </div>
      }
    </div>
  </section>
}

fn time_at(stage: Stage) -> Int? {
  staffing.time_at(stage, desk.pile, desk.shift.workers, desk.forecast.minutes)
}

fn finish_text() -> Text {
  if desk.is_finished { return "Nothing is waiting." }
  minutes = staffing.time_to_finish(desk.pile, desk.shift.workers, desk.forecast.minutes)
    else return "This won’t finish until someone is on “{@slowest.title}”."
  hedge = if desk.forecast.unguessable() > 0 { "At least" } else { "About" }
  "{hedge} {duration_text(minutes)} to go, which is {clock_text(desk.shift.minute + minutes)}."
}

view StageHeading(stage: Stage) {
  <header>
    <h3>{stage.title}</h3>
    if stage == @slowest and not desk.is_finished { <span class="badge warning">"Slowest"</span> }
    <button
      class="icon small"
      aria-label="Add a worker to {stage.title}"
      data-tip="Bring a worker here, or drag one"
      disabled={@teams[stage.step].size == desk.shift.workers.size}
      on.click={desk.reinforce(stage)}
    >
      <Icon name={icons.plus}/>
    </button>
  </header>
}

// The first workers in a team have the documents that are in hand, and the rest are idle.
view Badge(worker: Worker) {
  live place = @teams[worker.stage.step].find(worker) else 0

  <span class="worker" class.idle={@place >= @in_hand[worker.stage.step].size}>
    <span>{worker.name}</span>
  </span>
}

view StageWork(stage: Stage) {
  <p class="work">
    "{desk.totals.waiting[stage.step].with_commas()} waiting"
    match time_at(stage) {
      none => <strong class="danger">", nobody here"</strong>
      some(0) => ""
      some(minutes) => ", ~{duration_text(minutes)} left"
    }
  </p>
  <p class="current">
    if @in_hand[stage.step].first() is some(id) {
      {desk.pile.trove.documents[id].name}
    } else {
      "Idle"
    }
  </p>
}
