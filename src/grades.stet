// The athlete's grades at every school, and how their average stands at each checkpoint.
import ./problems { Problem }
import ./rules { Checkpoint, Credits, Gpa, GradedCredits, Points }

pub type Grades {
  pub readonly graded: Credits = 0,
  pub readonly points: Points = 0,
  pub readonly average: Gpa? = none,                  // until anything is graded
  pub readonly waived_checkpoints: Set<Int> = Set(),  // each by its `before_term`
}

pub type GpaOutcome = not_due | met | waived | short

pub fn Grades.new() -> Grades { Grades {} }

// The average is cut to two decimals, since rounding up could clear an athlete who is short.
pub fn Grades.add(edit self, graded: GradedCredits, points: Points) {
  spec all_graded = old @graded.units + graded.units
  spec all_points = old @points.units + points.units
  claim fails
    == (max(all_graded, all_points) > Int.max_value()
      or 100 * all_points / all_graded > Int.max_value())
  claim if succeeds {
    @graded == old @graded + graded and @points == old @points + points
  }

  claim if succeeds {
    @average is some(average) and average.units == 100 * @points.units / @graded.units
  }

  @graded = @graded.checked_add(graded) else fail Problem.too_many_credits
  @points = @points.checked_add(points) else fail Problem.too_many_credits
  units = @points.units.mul_div(100, @graded.units, :floor) else fail Problem.too_many_credits
  @average = Gpa.units(units)
}

// With nothing graded, the average counts as 0.
pub fn Grades.counted_average(self) -> Gpa { @average else 0 }

// Returns false if no checkpoint asks for an average before that term, or it's already waived.
pub fn Grades.waive(edit self, before_term: Int, checkpoints: [Checkpoint]) -> Bool {
  claim result
    == (not (old @waived_checkpoints).has(before_term) and any checkpoint in checkpoints {
      checkpoint.before_term == before_term and checkpoint.gpa is not none
    })

  claim every other: Int {
    @waived_checkpoints.has(other)
      == ((old @waived_checkpoints).has(other) or (result and other == before_term))
  }

  claim if not result { self == old self }

  checkpoints.any(
    checkpoint => checkpoint.before_term == before_term and checkpoint.gpa is not none
  ) and @waived_checkpoints.add(before_term)
}

// Returns none if the checkpoint asks for no average.
pub fn Grades.outcome(self, checkpoint: Checkpoint, term_number: Int) -> GpaOutcome? {
  required = try checkpoint.gpa
  if term_number < checkpoint.before_term {
    :not_due
  } else if @counted_average() >= required {
    :met
  } else if @waived_checkpoints.has(checkpoint.before_term) {
    :waived
  } else {
    :short
  }
}
