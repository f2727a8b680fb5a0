// A number that can't be right refuses the history, so that a typing slip clears nobody.
import ./answers { certificate_on, refusal_on }
import ./history { Event }
import ./rules { Points, Rules }
import ./samples { autumn, grade, sample_rules, spring, term, vacation }

// Each term has 12 graded credits, and autumn's have 12 points.
fn year_with(spring_points: Points) -> List<Event> {
  [
    autumn(load: 15),
    grade("2024-12-13", 12, 12),
    spring(load: 15),
    grade("2025-05-09", 12, spring_points),
  ]
}

const above_top = "2025-05-09: the grade points are above the top of the scale"

test "more than 4 points for each graded credit are refused, whatever the average" {
  expect refusal_on("2025-05-12", year_with(each(240, 48.01))) == above_top
  expect certificate_on("2025-05-12", year_with(48)).gpa == 2.5
}

test "the rules may give another top" {
  rules = Rules { ..sample_rules(), top_gpa: 4.33 }
  expect certificate_on("2025-05-12", year_with(51.96), rules).gpa == 2.66
  expect refusal_on("2025-05-12", year_with(51.97), rules) == above_top
}

test "the most points that credits can get aren't rounded up" {
  // 1.5 times 4.33 is 6.495.
  rules = Rules { ..sample_rules(), top_gpa: 4.33 }
  expect refusal_on("2025-05-12", [grade("2025-05-09", 1.5, 6.49)], rules) is none
  expect refusal_on("2025-05-12", [grade("2025-05-09", 1.5, 6.5)], rules) == above_top
}

test "the largest numbers are compared exactly" {
  most: Points = 92233720368547758.07
  rules = Rules { ..sample_rules(), top_gpa: 92233720368547758.07 }
  expect refusal_on("2025-05-12", [grade("2025-05-09", each(1, 92233720368547758.07), most)], rules)
    is none
  expect refusal_on("2025-05-12", [grade("2025-05-09", 0.99, most)], rules) == above_top
}

test "a term of more than 366 days is refused, even in a vacation or part time" {
  ends = each("2042-12-13", "2025-08-20")
  long = each(
    term("2024-08-19", ends, load: 15),
    term("2024-08-19", ends, load: 6),
    vacation("2024-08-19", ends, load: 15),
  )
  expect refusal_on("2025-05-12", [long]) == "2024-08-19: the term lasts more than a year"
}

test "a term may last 366 days, whether or not one is a leap day" {
  longest = each(term("2024-08-19", "2025-08-19", load: 15), term("2023-10-14", "2024-10-13"))
  certificate = certificate_on("2024-10-07", [longest])
  expect certificate.sports.map(sport => sport.may_compete) == [:all_week, :all_week]
}
