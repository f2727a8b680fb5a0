import ./certificate { Certificate, certify }
import ./history { Event, History }
import ./samples { day, enrolled_from, grade, sample_rules, transfer }

fn certificate_on(date: Str, events: [Event]) -> Certificate {
  certify(sample_rules(), History { athlete: "Dana", events }, day(date))
}

test "the average is all points over all graded credits, and is never rounded up" {
  var grades = Grades.new()
  expect grades.average is none
  grades.add(3, 12)
  expect grades.average == 4
  grades.add(27, 41.99)
  expect grades.average == 1.79
  grades.add(0.01, 0.03)
  expect grades.average == 1.8
}

test "the average is as of the day, and a transfer doesn't change it" {
  events = [
    enrolled_from("2024-08-19"),
    grade("2024-12-17", 15, 30),
    transfer("2025-01-06", "Tech", credits_lost: 15),
    grade("2025-05-13", 5, 0),
  ]
  expect certificate_on("2024-12-16", events).gpa is none
  expect certificate_on(each("2024-12-17", "2025-05-12"), events).gpa == 2
  expect certificate_on("2025-05-13", events).gpa == 1.5
}

test "grades that are too large to count are refused" {
  most: Points = 92233720368547758.07
  var grades = Grades.new()
  expect grades.add(0.99, most) fails :too_many_credits

  grades = Grades.new()
  grades.add(1, most)
  expect grades.average?.units == most.units
  expect grades.add(each(0.01, 92233720368547758.07), 0.01) fails :too_many_credits
}
