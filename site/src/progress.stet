// How far one document has come, and what a minute of work or a retry does to it.
import ./trove { Document, Stage }

// After this many failures there's no other method to try, and a file stays listed as failed.
pub const max_tries = 3

pub type Status = waiting(Stage) | failed(Stage) | searchable

// Whether the files directly inside the document have come to light.
pub fn Status.is_opened(self) -> Bool { self is not (:waiting(:open) | :failed(:open)) }

pub fn Status.is_settled(self) -> Bool { self is :searchable | :failed(_) }

// The name of the status's color in the style sheet.
pub fn Status.tone(self) -> Text {
  match self {
    :waiting(stage) => stage.name
    :failed(_) => "failed"
    :searchable => "searchable"
  }
}

// How many stages are behind the document.
pub fn Status.step(self) -> Int {
  match self {
    :waiting(stage) | :failed(stage) => stage.step
    :searchable => 4
  }
}

// The minutes belong to the document and not to a worker, so none are lost when a worker is moved.
pub data Progress { status: Status, minutes_spent: Int = 0, failures: Int = 0 }

pub fn Progress.start(document: Document) -> Progress {
  Progress { status: first_needed(document, 0) }
}

fn first_needed(document: Document, from_step: Int) -> Status {
  claim from_step > 4 or result.step() >= from_step

  // No stage that the document needs is skipped.
  claim every stage: Stage {
    if from_step <= stage.step < result.step() { document.minutes_at(stage) == 0 }
  }

  for stage in Stage.all {
    if stage.step >= from_step and document.minutes_at(stage) > 0 { return :waiting(stage) }
  }

  :searchable
}

// The minutes that the document still needs at a stage, if nothing more goes wrong. Each retry uses
// a slower method than the try before it.
pub fn Progress.minutes_left(self, document: Document, stage: Stage) -> Int {
  :waiting(current) = @status else return 0
  if stage.step < current.step { return 0 }
  if stage.step > current.step { return document.minutes_at(stage) }
  document.minutes_at(stage) * (@failures + 1) - @minutes_spent
}

pub fn Progress.after_a_minute(self, document: Document) -> Progress {
  claim result.status.step() >= @status.step()
  claim every stage: Stage {
    if @status.step() < stage.step < result.status.step() { document.minutes_at(stage) == 0 }
  }

  :waiting(stage) = @status else return self
  if @minutes_left(document, stage) > 1 {
    return Progress { ..self, minutes_spent: @minutes_spent + 1 }
  }

  if document.damage is some(damage) and damage.stage == stage and @failures < damage.failures {
    return Progress { status: :failed(stage), failures: @failures + 1 }
  }

  Progress { status: first_needed(document, stage.step + 1) }
}

pub fn Progress.can_retry(self) -> Bool { @status is :failed(_) and @failures < max_tries }

// A retry goes back to the stage that failed, and not to the beginning.
pub fn Progress.after_retry(self) -> Progress {
  claim result.status.step() == @status.step()
  claim if @can_retry() { result.status is :waiting(_) } else { result == self }

  match @status {
    :failed(stage) if @can_retry() => Progress { ..self, status: :waiting(stage) }
    else => self
  }
}
