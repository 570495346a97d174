// The state of the console, and the controls that change it.
import extra/sortable
import ./deadlines
import ./folders { Folder, Priority }
import ./forecast
import ./invent
import ./practice
import ./readiness { Readiness }
import ./shift { Shift }
import ./staffing
import ./tally
import ./trove { Stage }

// A full-size trove opens this far in, so that there's something to see and to estimate from.
const head_start_minutes = 130

pub table Speed | label: Str | pause: Duration | minutes: Int {
  slow          | "1×"       | 400ms           | 1
  brisk         | "4×"       | 200ms           | 2
  fast          | "16×"      | 200ms           | 8
}

pub type TroveKind = full_size | practice

pub var shift = invented_shift(1)
pub var trove_kind = TroveKind.full_size

// This goes up at each new start, so that other state can tell when its document ids are stale.
pub var run_number = 0
pub var is_paused = false
pub var speed = Speed.slow

pub live pile = @shift.pile
pub live totals = tally.of(@pile, @pile.known())
pub live forecast = forecast.of(@pile)
pub live reading = @shift.reading()
pub live failures = @pile.failures()
pub live retryable = @pile.retryable_in(Folder.all)
pub live is_anyone_busy = @shift.is_anyone_busy()

// Nothing waits for a skipped file, so this can be true while a folder is incomplete.
pub live is_finished = @totals.to_go() == 0

pub fn readiness_of(scope: [Folder]) -> Readiness {
  readiness.of(@pile, @shift.workers, @forecast, scope)
}

fn invented_shift(seed: Int) -> Shift {
  var started = Shift(invent.trove(seed), deadlines: deadlines.for_full_size())
  started.advance(head_start_minutes)
  started
}

task run_the_clock {
  run while not @is_paused and @is_anyone_busy
  restart on @speed

  loop {
    await sleep(@speed.pause)
    @shift.advance(@speed.minutes)
  }
}

pub fn toggle_pause() { @is_paused = not @is_paused }

pub fn run_at(speed: Speed) { (@speed, @is_paused) = (speed, false) }

pub fn step() {
  @is_paused = true
  @shift.advance(1)
}

pub fn set_priority(folder: Folder, priority: Priority) { @shift.set_priority(folder, priority) }

pub fn retry(id: Size) { @shift.retry(id) }

pub fn retry_in(scope: [Folder]) {
  for id in @pile.retryable_in(scope) { retry(id) }
}

pub fn retry_all() { retry_in(Folder.all) }

pub fn skip(id: Size) { @shift.skip(id) }

pub fn put_back(id: Size) { @shift.put_back(id) }

pub fn move_worker(move: sortable.Move<Text>) {
  move.apply(edit @shift.workers, worker => copy worker.name)
  if edit @shift.workers.first_where(worker => worker.name == move.id) is some(worker) {
    worker.stage = Stage.all[move.to.list]
  }
}

pub fn reinforce(stage: Stage) {
  minutes = copy @forecast.minutes
  staffing.reinforce(edit @shift.workers, stage, minutes)
}

pub fn balance_workers() {
  @shift.workers = staffing.balanced(@shift.workers, @forecast.minutes)
}

pub fn promote_all(scope: [Folder]) { @shift.promote_all(scope) }

pub fn start_new_trove() {
  start(:full_size, invented_shift(Random.below(1_000_000)))
  @is_paused = false
}

// The practice trove would be over in seconds, so it starts paused.
pub fn start_practice() {
  start(:practice, Shift(practice.trove(), deadlines: deadlines.for_practice()))
  @is_paused = true
}

fn start(kind: TroveKind, take fresh: Shift) {
  (@shift, @trove_kind, @speed) = (fresh, kind, :slow)
  @run_number += 1
}
