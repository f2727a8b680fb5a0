import json
import ./answers { bars_on, certificate_on, refusal_on }
import ./history { Event }
import ./report
import ./rules { Rules }
import ./samples {
  autumn, earn, enrolled_from, game, grade, sample_rules, spring, transfer, waiver,
}
import ./standing { LowGpa }

// The example rules, with an average due before terms 2 and 3, and none before term 4.
fn graded_rules() -> Rules {
  checkpoints: List<Checkpoint> = [
    Checkpoint { before_term: 2, credits: 12, gpa: 1.8 },
    Checkpoint { before_term: 3, credits: 0, gpa: 2 },
    Checkpoint { before_term: 4, credits: 0 },
  ]
  Rules { ..sample_rules(), checkpoints }
}

test "the average is all points over all graded credits, and is never rounded up" {
  var grades = Grades.new()
  expect grades.average is none
  grades.add(3, 12)
  expect grades.average == 4
  grades.add(27, 41.99)
  expect grades.average == 1.79
  grades.add(0.01, 0.03)
  expect grades.average == 1.8
}

test "the average is as of the day, and a transfer doesn't change it" {
  events = [
    enrolled_from("2024-08-19"),
    grade("2024-12-17", 15, 30),
    transfer("2025-01-06", "Tech", credits_lost: 15),
    grade("2025-05-13", 5, 0),
  ]
  expect certificate_on("2024-12-16", events, graded_rules()).gpa is none
  expect certificate_on(each("2024-12-17", "2025-05-12"), events, graded_rules()).gpa == 2
  expect certificate_on("2025-05-13", events, graded_rules()).gpa == 1.5
}

test "grades that are too large to count are refused" {
  most: Points = 92233720368547758.07
  var grades = Grades.new()
  expect grades.add(0.99, most) fails :too_many_credits

  grades = Grades.new()
  grades.add(1, most)
  expect grades.average?.units == most.units
  expect grades.add(each(0.01, 92233720368547758.07), 0.01) fails :too_many_credits
}

// Each term has 12 graded credits, and autumn's have 12 points.
fn year_with(spring_points: Points) -> List<Event> {
  [
    autumn(load: 15),
    grade("2024-12-13", 12, 12),
    spring(load: 15),
    grade("2025-05-09", 12, spring_points),
  ]
}

const above_top = "2025-05-09: the grade points are above the top of the scale"

test "more than 4 points for each graded credit are refused, whatever the average" {
  expect refusal_on("2025-05-12", year_with(each(240, 48.01))) == above_top
  expect certificate_on("2025-05-12", year_with(48)).gpa == 2.5
}

test "the rules may give another top for the scale" {
  rules = Rules { ..sample_rules(), top_gpa: 4.33 }
  expect certificate_on("2025-05-12", year_with(51.96), rules).gpa == 2.66
  expect refusal_on("2025-05-12", year_with(51.97), rules) == above_top
}

test "the most points that credits can get aren't rounded up" {
  // 1.5 times 4.33 is 6.495.
  rules = Rules { ..sample_rules(), top_gpa: 4.33 }
  expect refusal_on("2025-05-12", [grade("2025-05-09", 1.5, 6.49)], rules) is none
  expect refusal_on("2025-05-12", [grade("2025-05-09", 1.5, 6.5)], rules) == above_top
}

test "the largest numbers are compared with the scale exactly" {
  most: Points = 92233720368547758.07
  rules = Rules { ..sample_rules(), top_gpa: 92233720368547758.07 }
  expect refusal_on("2025-05-12", [grade("2025-05-09", each(1, 92233720368547758.07), most)], rules)
    is none
  expect refusal_on("2025-05-12", [grade("2025-05-09", 0.99, most)], rules) == above_top
}

test "an average bars once it's due, and later grades lift the bar or bring it back" {
  events = [
    autumn(),
    spring(),
    grade("2024-12-17", 15, 15),
    grade("2025-02-01", 15, 39),
    grade("2025-03-01", 0.01, 0),
  ]
  expect bars_on("2025-01-12", events, graded_rules()).is_empty()
  expect bars_on("2025-01-13", events, graded_rules())
    == [:low_gpa(LowGpa { before_term: 2, required: 1.8, gpa: 1 })]
  expect bars_on("2025-02-01", events, graded_rules()).is_empty()
  expect bars_on("2025-03-01", events, graded_rules())
    == [:low_gpa(LowGpa { before_term: 2, required: 1.8, gpa: 1.79 })]
}

test "each checkpoint gives its own bar, between those for credits and for transfers" {
  events = [autumn(), spring(), transfer("2025-06-02", "Tech"), enrolled_from("2025-08-25", "Tech")]
  expect json.encode(bars_on("2025-09-01", events, graded_rules()))
    == [
      `[{"type":"short_of_credits","before_term":2,"required":12.00,"credits":0.00},`,
      `{"type":"low_gpa","before_term":2,"required":1.80,"gpa":0.00},`,
      `{"type":"low_gpa","before_term":3,"required":2.00,"gpa":0.00},`,
      `{"type":"transfer_wait","transfer":"2025-06-02","last_day":"2026-06-01"}]`,
    ].join("")
}

test "a waiver excuses a checkpoint's credits or its average, and not both" {
  events = [autumn(), spring(), grade("2024-12-17", 3, 3)]
  (on, rules) = ("2025-02-03", graded_rules())
  expect bars_on(on, events + [waiver("2024-01-01", :gpa(2))], rules) is [:short_of_credits(_)]
  expect bars_on(on, events + [waiver("2024-01-01", :checkpoint(2))], rules) is [:low_gpa(_)]
  expect bars_on(on, events + [waiver("2024-01-01", :gpa(3))], rules).size == 2
}

test "a waiver is listed if no such average is asked for, or it's already excused" {
  events = [2, 2, 3, 4, 5].map(before_term => waiver("2024-01-01", :gpa(before_term)))
  certificate = certificate_on("2025-02-03", events, graded_rules())
  expect certificate.idle_waivers.map(idle => idle.restores) == [:gpa(2), :gpa(4), :gpa(5)]
  expect json.encode(certificate).contains(`{"date":"2024-01-01","restores":{"gpa":5}}`)
}

test "the JSON gives the average, and its outcome only where one is asked for" {
  events = [autumn(), spring(), grade("2024-12-17", 3, 3)]
  expected = [
    `"credits":3.00,"gpa":1.00,"checkpoints":[{"before_term":2,"required":12.00,"outcome":"short",`,
    `"when_due":{"date":"2025-01-13","credits":3.00},"required_gpa":1.80,"gpa_outcome":"short"},`,
    `{"before_term":3,"required":0.00,"outcome":"not_due",`,
    `"required_gpa":2.00,"gpa_outcome":"not_due"},`,
    `{"before_term":4,"required":0.00,"outcome":"not_due"}]`,
  ]
  expect json.encode(certificate_on("2025-02-03", events, graded_rules()))
    .contains(expected.join(""))
}

test "the report words the average, its outcomes, its bar and its waiver" {
  expect report.text(certificate_on("2025-02-03", [autumn(), spring()], graded_rules()))
    .contains("""
      Grade average: nothing graded, which counts as 0
        1.80 before term 2: short
        2.00 before term 3: not due yet
      """)

  events = [
    autumn(),
    spring(),
    grade("2024-12-17", 15, 28.5),
    enrolled_from("2025-08-25"),
    game("2025-08-30"),
    waiver("2025-09-01", :gpa(3)),
    waiver("2025-09-01", :gpa(4)),
  ]
  printed = report.text(certificate_on("2025-09-01", events, graded_rules()))
  expect printed.contains(
    "Grade average: 1.90\n  1.80 before term 2: met\n  2.00 before term 3: waived\n\n"
  )
  expect printed.contains("""
      2025-08-30 track
        - a grade average of 1.90, below the 2.00 due before term 3

    Waivers that found nothing to restore: 1
      2025-09-01 for the grade average due before term 4
    """)
}

test "credits with no grades are left out of the average" {
  rules = Rules {
    ..sample_rules(),
    checkpoints: [Checkpoint { before_term: 2, credits: 24, gpa: 1.8 }],
  }

  events = [autumn(load: 15), grade("2024-12-13", 3, 12), earn("2024-12-13", 24), spring(load: 15)]
  certificate = certificate_on("2025-02-03", events, rules)
  expect certificate.credits == 27
  expect certificate.gpa == 4
  expect certificate.sports.map(sport => sport.may_compete) == [:all_week, :all_week]
}

test "a checkpoint may ask for an average above the top, and then only a waiver lifts its bar" {
  checkpoints: List<Checkpoint> = [Checkpoint { before_term: 2, credits: 0, gpa: 4.5 }]
  rules = Rules.read(json.encode(Rules { ..sample_rules(), checkpoints }))
  events = [
    autumn(load: 15),
    grade("2024-12-13", 12, 48),
    spring(load: 15),
    waiver("2025-02-06", :gpa(2)),
  ]
  certificate = certificate_on("2025-02-03", events, rules)
  expect rules.top_gpa == 4
  expect report.text(certificate).contains("""
    track: 4 seasons left, 0 used; may compete on some days only
      2025-02-03 to 2025-02-05: barred; one more appearance would spend a season
        - a grade average of 4.00, below the 4.50 due before term 2
      2025-02-06 to 2025-02-09: cleared; one more appearance would spend a season

    """)
}
