// The athlete's grades at every school, and their average.
import ./problems { Problem }
import ./rules { Credits, Gpa, GradedCredits, Points }

pub type Grades {
  pub readonly graded: Credits = 0,
  pub readonly points: Points = 0,
  pub readonly average: Gpa? = none,  // until anything is graded
}

pub fn Grades.new() -> Grades { Grades {} }

// The average is cut to two decimals, since rounding up could clear an athlete who is short.
pub fn Grades.add(edit self, graded: GradedCredits, points: Points) {
  claim if succeeds {
    @graded == old @graded + graded and @points == old @points + points
  }

  claim if succeeds {
    @average is some(average) and average.units == 100 * @points.units / @graded.units
  }

  @graded = @graded.checked_add(graded) else fail Problem.too_many_credits
  @points = @points.checked_add(points) else fail Problem.too_many_credits
  units = @points.units.mul_div(100, @graded.units, :floor) else fail Problem.too_many_credits
  @average = Gpa.units(units)
}
