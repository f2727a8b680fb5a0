// Academic progress: the athlete's credits, and how they stand at each checkpoint.
import json { Json }
import time { Date }
import ./problems { Problem }
import ./rules { Checkpoint, Credits }

pub type Progress {
  pub readonly credits: Credits = 0,
  pub readonly numbered_terms: List<TermStart> = [],  // when each term number was reached
  pub readonly waived_checkpoints: Set<Int> = Set(),  // each by its `before_term`
}

pub data TermStart is Json { date: Date, credits: Credits }

pub type Outcome =
  | not_due
  | met
  | made_up  // short when it fell due, but not any more
  | waived
  | short

pub fn Progress.new() -> Progress { Progress {} }

pub fn Progress.earn(edit self, credits: Credits) {
  claim if succeeds { @credits == old @credits + credits }

  @credits = @credits.checked_add(credits) else fail Problem.too_many_credits
}

pub fn Progress.lose(edit self, credits: Credits) {
  claim fails == (credits > old @credits)
  claim if succeeds { @credits == old @credits - credits }

  if credits > @credits { fail Problem.lost_unearned }
  @credits -= credits
}

// The number of the latest full-time term, or 0 before the first. Two terms may share one.
pub fn Progress.term_number(self) -> Size { @numbered_terms.size }

pub fn Progress.begin_numbered_term(edit self, date: Date) {
  @numbered_terms.push(TermStart { date, credits: @credits })
}

// Returns false if there's no such checkpoint, or it's already waived.
pub fn Progress.waive(edit self, before_term: Int, checkpoints: [Checkpoint]) -> Bool {
  claim every other: Int {
    other == before_term or @waived_checkpoints.has(other) == (old @waived_checkpoints).has(other)
  }

  claim if result { @waived_checkpoints.has(before_term) }
  claim result
    == (not (old @waived_checkpoints).has(before_term)
      and any checkpoint in checkpoints { checkpoint.before_term == before_term })

  checkpoints.any(checkpoint => checkpoint.before_term == before_term)
    and @waived_checkpoints.add(before_term)
}

// When the checkpoint fell due, and the credits that the athlete had then.
pub fn Progress.when_due(self, checkpoint: Checkpoint) -> TermStart? {
  @numbered_terms.get(checkpoint.before_term - 1)
}

pub fn Progress.outcome(self, checkpoint: Checkpoint) -> Outcome {
  claim (result == :short)
    == (@term_number() >= checkpoint.before_term
      and @credits < checkpoint.credits
      and not @waived_checkpoints.has(checkpoint.before_term))
  claim if result is :met | :made_up { @credits >= checkpoint.credits }

  due = @when_due(checkpoint) else return :not_due
  if @credits >= checkpoint.credits {
    if due.credits >= checkpoint.credits { :met } else { :made_up }
  } else if @waived_checkpoints.has(checkpoint.before_term) {
    :waived
  } else {
    :short
  }
}
