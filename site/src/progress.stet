// How far one document has come, and what a minute of work, a retry or a skip does to it.
import ./trove { Document, Stage }

// After this many failures there's no other method to try, and a file stays listed as failed.
pub const max_tries = 3

pub type Status = waiting(Stage) | failed(Stage) | skipped(Stage) | searchable

// Whether the files directly inside the document have come to light.
pub fn Status.is_opened(self) -> Bool {
  self is not (:waiting(:open) | :failed(:open) | :skipped(:open))
}

// A skipped file is neither finished nor failed, so it keeps its folders from being complete.
pub fn Status.is_settled(self) -> Bool { self is :searchable | :failed(_) }

// The name of the status's color in the style sheet.
pub fn Status.tone(self) -> Text {
  match self {
    :waiting(stage) => stage.name
    :failed(_) => "failed"
    :skipped(_) => "skipped"
    :searchable => "searchable"
  }
}

// How many stages are behind the document.
pub fn Status.step(self) -> Int {
  match self {
    :waiting(stage) | :failed(stage) | :skipped(stage) => stage.step
    :searchable => 4
  }
}

// The minutes belong to the document and not to a worker, so none are lost when a worker is moved.
// Both counts are for the present stage. Only the functions here can make one.
pub type Progress {
  pub readonly status: Status,
  pub readonly minutes_spent: Int = 0,
  pub readonly failures: Int = 0,
}
  claim @minutes_spent >= 0 and @failures >= 0
  // A file gets three tries at most, counting one that's under way.
  claim match @status {
    :waiting(_) | :skipped(_) => @failures < 3
    :failed(_) => 1 <= @failures <= 3 and @minutes_spent == 0
    :searchable => @failures == 0 and @minutes_spent == 0
  }

// How many of a document's tries at a stage will fail, if it's retried for as long as it can be.
spec fn failures_at(document: Document, stage: Stage) -> Int {
  if document.damage is some(damage) and damage.stage == stage {
    damage.failures.clamp(0, 3)
  } else {
    0
  }
}

// The second try takes twice as long as the first, and the third three times.
spec fn minutes_for_tries(document: Document, stage: Stage, tries: Int) -> Int {
  first = document.minutes_at(stage)
  if tries <= 0 {
    0
  } else if tries == 1 {
    first
  } else if tries == 2 {
    3 * first
  } else {
    6 * first
  }
}

// The minutes that it takes to get through the stages before a step, with the tries that fail.
spec fn minutes_before(document: Document, step: Int) -> Int {
  Stage.all.sum(stage => if stage.step < step {
    minutes_for_tries(document, stage, failures_at(document, stage) + 1)
  } else {
    0
  })
}

// All the work that a document can ever be given.
pub spec fn minutes_needed(document: Document) -> Int {
  claim if document.damage is none { result == Stage.all.sum(stage => document.minutes_at(stage)) }

  minutes_before(document, 4)
}

// All the work that the document has had so far, as the claims of `start` and of each
// `after_` function show.
pub spec fn Progress.minutes_given(self, document: Document) -> Int {
  minutes_before(document, @status.step()) + match @status {
    :waiting(stage) | :failed(stage) | :skipped(stage) =>
      minutes_for_tries(document, stage, @failures) + @minutes_spent
    :searchable => 0
  }
}

// Whether this document could have come to be here.
pub spec fn Progress.fits(self, document: Document) -> Bool {
  match @status {
    :waiting(stage) | :skipped(stage) => @failures <= failures_at(document, stage)
      and minutes_for_tries(document, stage, @failures) + @minutes_spent
        < minutes_for_tries(document, stage, @failures + 1)
    :failed(stage) => @failures <= failures_at(document, stage) and document.minutes_at(stage) > 0
    :searchable => true
  }
}

// No document gets more work than it needs, and it's searchable only once it has had all of that.
pub proof fn work_adds_up(progress: Progress, document: Document) {
  require progress.fits(document)
  claim 0 <= progress.minutes_given(document) <= minutes_needed(document)
  claim if progress.status is :waiting(_) | :skipped(_) {
    progress.minutes_given(document) < minutes_needed(document)
  }

  claim if progress.status == :searchable {
    progress.minutes_given(document) == minutes_needed(document)
  }

  claim if progress.status is :failed(_) { document.damage is not none }
}

pub fn Progress.start(document: Document) -> Progress {
  claim result.fits(document) and result.minutes_given(document) == 0
  claim result.status is :waiting(_) and result.failures == 0
  claim result.status.is_opened() == not document.kind.is_container()

  Progress { status: first_needed(document, 0) }
}

fn first_needed(document: Document, from_step: Int) -> Status {
  claim from_step > 4 or result.step() >= from_step

  claim match result {
    :waiting(stage) => document.minutes_at(stage) > 0
    :failed(_) | :skipped(_) => false
    :searchable => true
  }

  // No stage that the document needs is passed over.
  claim every stage: Stage {
    if from_step <= stage.step < result.step() { document.minutes_at(stage) == 0 }
  }

  for stage in Stage.all {
    if stage.step >= from_step and document.minutes_at(stage) > 0 { return :waiting(stage) }
  }

  :searchable
}

// The minutes that the document still needs at a stage, if nothing more goes wrong. Each retry uses
// a slower method than the try before it.
pub fn Progress.minutes_left(self, document: Document, stage: Stage) -> Int {
  :waiting(current) = @status else return 0
  if stage.step < current.step { return 0 }
  if stage.step > current.step { return document.minutes_at(stage) }
  document.minutes_at(stage) * (@failures + 1) - @minutes_spent
}

pub fn Progress.after_a_minute(self, document: Document) -> Progress {
  claim result.status.step() >= @status.step()
  claim every stage: Stage {
    if @status.step() < stage.step < result.status.step() { document.minutes_at(stage) == 0 }
  }

  claim if @status is not :waiting(_) { result == self }
  claim (result.status is :skipped(_)) == (@status is :skipped(_))
  claim if @fits(document) { result.fits(document) }
  claim if @fits(document) and @status is :waiting(_) {
    result.minutes_given(document) == @minutes_given(document) + 1
  }

  // Each failure is counted, and the count lasts until the stage is passed.
  claim if @status is :waiting(stage) and result.status.step() == stage.step {
    result.failures == @failures + (if result.status == :failed(stage) { 1 } else { 0 })
  }

  :waiting(stage) = @status else return self
  if @minutes_left(document, stage) > 1 {
    return Progress { ..self, minutes_spent: @minutes_spent + 1 }
  }

  if document.damage is some(damage) and damage.stage == stage and @failures < damage.failures {
    return Progress { status: :failed(stage), failures: @failures + 1 }
  }

  Progress { status: first_needed(document, stage.step + 1) }
}

pub fn Progress.can_retry(self) -> Bool {
  claim result == (@status is :failed(_) and @failures < 3)

  @status is :failed(_) and @failures < max_tries
}

// A retry goes back to the stage that failed, and not to the beginning.
pub fn Progress.after_retry(self) -> Progress {
  claim result.status.step() == @status.step()
  claim if @can_retry() { result.status is :waiting(_) } else { result == self }
  claim result.failures == @failures
  claim every document: Document {
    if @fits(document) {
      result.fits(document) and result.minutes_given(document) == @minutes_given(document)
    }
  }

  match @status {
    :failed(stage) if @can_retry() => Progress { ..self, status: :waiting(stage) }
    else => self
  }
}

// Only a waiting file can be skipped. It keeps its stage, its minutes and its tries.
pub fn Progress.after_skip(self) -> Progress {
  claim result.status == if @status is :waiting(stage) { Status.skipped(stage) } else { @status }
  claim result.minutes_spent == @minutes_spent and result.failures == @failures

  :waiting(stage) = @status else return self
  Progress { ..self, status: :skipped(stage) }
}

pub fn Progress.after_put_back(self) -> Progress {
  claim result.status == if @status is :skipped(stage) { Status.waiting(stage) } else { @status }
  claim result.minutes_spent == @minutes_spent and result.failures == @failures

  :skipped(stage) = @status else return self
  Progress { ..self, status: :waiting(stage) }
}
