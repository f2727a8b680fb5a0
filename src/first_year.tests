// Grades, each term's credits and vacation terms together, as the records office enters them.
import json
import ./answers { certificate_on, is_cleared }
import ./certificate { Certificate }
import ./history { Event }
import ./rules { Rules }
import ./samples { autumn, day, game, next_autumn, rules_json, spring, term }
import ./standing { Bar }

const short_autumn = `{"type":"short_term","term":"2024-08-19","required":6.00,"credits":3.00}`
const low_gpa = `{"type":"low_gpa","before_term":3,"required":1.80,"gpa":1.79}`

// The example rules, with one free transfer, 6 credits a term, and an average of 1.8 before term 3.
fn academic_rules() -> Rules {
  source = rules_json
    .replace(`"free_transfers": 0`, `"free_transfers": 1, "term_credits": 6`)
    .replace(`"credits": 24`, `"credits": 24, "gpa": 1.8`)
  Rules.read(source)
}

// An event that's read from its JSON.
fn entered(kind: Str, date: Str, members: Str) -> Event {
  json.decode_strict<Event>("\{\"type\":\"{kind}\",\"date\":\"{date}\",{members}}")
}

fn as_json(bars: [Bar]) -> Text { bars.map(bar => json.encode(bar)).join(",") }

// Whether every sport has just these bars on the week's first days, and is cleared on the rest.
fn Certificate.is_barred_for(self, days: Int, bars: Str) -> Bool {
  expected = List<Text>.filled_by(7, at => if at < days { bars } else { "" })
  @sports.size == 2
    and @sports.all(sport => sport.week.map(shown => as_json(shown.bars)) == expected)
}

fn Certificate.reported(self) -> List<Text> {
  @violations.map(violation => "{violation.date} {as_json(violation.bars)}")
}

fn failed_autumn() -> List<Event> {
  [
    autumn(load: 15),
    spring(load: 15),
    entered("credits", "2024-12-17", `"earned":3,"term":"2024-08-19","graded":15,"points":9`),
    game("2025-02-01"),
  ]
}

test "a failed autumn bars the spring until a late grade makes it up" {
  events = failed_autumn() + [entered("credits", "2025-02-05", `"earned":3,"term":"2024-08-19"`)]
  certificate = certificate_on("2025-02-03", events, academic_rules())
  expect certificate.is_barred_for(2, short_autumn)
  expect certificate.reported() == ["2025-02-01 {short_autumn}"]
  expect certificate.gpa == 0.6
  expect certificate.checkpoints[0].gpa_outcome == :not_due
  expect is_cleared(certificate_on("2024-12-30", events, academic_rules()))
}

test "a January class neither ends the break nor makes up the autumn, but a waiver excuses it" {
  events = failed_autumn() + [
    entered("term", "2024-12-30", `"ends":"2025-01-10","school":"State","load":3,"vacation":true`),
    game("2025-01-04"),
    entered("credits", "2025-01-12", `"earned":3,"term":"2024-12-30"`),
  ]
  certificate = certificate_on("2025-02-03", events, academic_rules())
  expect certificate.credits == 6
  expect certificate.is_barred_for(7, short_autumn)
  expect certificate.reported() == ["2025-02-01 {short_autumn}"]

  waivers = [
    entered("waiver", "2025-02-06", `"restores":{"term":"2024-08-19"}`),
    entered("waiver", "2025-02-01", `"restores":{"term":"2024-12-30"}`),
  ]
  waived = certificate_on("2025-02-03", events + waivers, academic_rules())
  expect waived.is_barred_for(3, short_autumn)
  expect waived.reported() == certificate.reported()
  expect waived.idle_waivers.map(idle => idle.restores) == [:term(day("2024-12-30"))]
}

test "a 12-credit summer starts no clock, and brings no checkpoint early" {
  events = [
    entered("term", "2024-06-10", `"ends":"2024-08-02","school":"State","load":12,"vacation":true`),
    entered("credits", "2024-08-05", `"earned":12,"term":"2024-06-10"`),
    game("2024-07-06"),
    autumn(load: 15),
    entered("credits", "2024-12-17", `"earned":6,"term":"2024-08-19"`),
    spring(load: 15),
  ]
  certificate = certificate_on("2025-02-03", events, academic_rules())
  expect certificate.clock?.started == day("2024-08-19")
  expect certificate.credits == 18
  expect certificate.checkpoints.all(checkpoint => checkpoint.outcome == :not_due)
  expect certificate.gpa is none
  expect is_cleared(certificate)
  expect certificate.reported() == [`2024-07-06 {"type":"not_full_time"}`]
}

fn first_year(spring_points: Str = "26.99") -> List<Event> {
  [
    autumn(load: 15),
    spring(load: 15),
    entered("credits", "2024-12-17", `"earned":15,"term":"2024-08-19","graded":15,"points":27`),
    entered(
      "credits",
      "2025-05-13",
      `"earned":12,"term":"2025-01-13","graded":15,"points":` + spring_points,
    ),
  ]
}

test "an average that's just short isn't rounded up" {
  short = certificate_on("2025-09-01", first_year() + [next_autumn(load: 15)], academic_rules())
  expect short.gpa == 1.79
  expect short.is_barred_for(7, low_gpa)
  expect short.checkpoints[0].outcome == :met
  expect short.checkpoints[0].gpa_outcome == :short

  enough =
    certificate_on("2025-09-01", first_year("27") + [next_autumn(load: 15)], academic_rules())
  expect enough.gpa == 1.8
  expect is_cleared(enough)
}

test "only a waiver of the average lifts its bar" {
  events = first_year() + [
    next_autumn(load: 15),
    entered("waiver", "2025-08-01", `"restores":{"checkpoint":3}`),
    entered("waiver", "2025-09-04", `"restores":{"gpa":3}`),
  ]
  expect certificate_on("2025-09-01", events, academic_rules()).is_barred_for(3, low_gpa)
  expect certificate_on("2025-09-04", events, academic_rules()).checkpoints[0].gpa_outcome
    == :waived
  expect certificate_on("2025-09-01", events, academic_rules()).idle_waivers.is_empty()

  stray = entered("waiver", "2025-09-04", `"restores":{"gpa":5}`)
  expect certificate_on("2025-09-01", events + [stray], academic_rules()).idle_waivers
      .map(idle => idle.restores)
    == [:gpa(5)]
}

test "a transfer lowers only the total, and a summer at the new school raises the average too" {
  events = first_year() + [
    entered("transfer", "2025-06-02", `"to":"Tech","credits_lost":10`),
    term("2025-08-25", "2025-12-12", "Tech", 15),
  ]
  moved = certificate_on("2025-09-01", events, academic_rules())
  expect moved.credits == 17
  expect moved.gpa == 1.79
  expect moved.is_barred_for(
    7,
    `{"type":"short_of_credits","before_term":3,"required":24.00,"credits":17.00},` + low_gpa,
  )

  summer = [
    entered("term", "2025-06-09", `"ends":"2025-08-01","school":"Tech","load":7,"vacation":true`),
    entered("credits", "2025-08-05", `"earned":7,"term":"2025-06-09","graded":7,"points":21`),
  ]
  after_summer = certificate_on("2025-09-01", events + summer, academic_rules())
  expect after_summer.credits == 24
  expect after_summer.gpa == 2.02
  expect is_cleared(after_summer)
}

test "credits with no term and no grades meet neither rule" {
  events = [
    autumn(load: 15),
    spring(load: 15),
    next_autumn(load: 15),
    entered("credits", "2025-05-13", `"earned":30`),
  ]
  certificate = certificate_on("2025-09-01", events, academic_rules())
  expect json.encode(certificate).contains(`"credits":30.00,"checkpoints"`)
  expect certificate.is_barred_for(
    7,
    `{"type":"low_gpa","before_term":3,"required":1.80,"gpa":0.00},`
      + `{"type":"short_term","term":"2025-01-13","required":6.00,"credits":0.00}`,
  )
}
