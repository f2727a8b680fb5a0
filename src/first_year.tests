// Grades, each term's credits and vacation terms together, as the records office enters them.
import json
import ./certificate { Certificate, certify }
import ./history { History }
import ./rules { Rules }
import ./samples { day, rules_json }
import ./standing { Bar }

const autumn = `{"type":"term","date":"2024-08-19","ends":"2024-12-13","school":"State","load":15}`
const spring = `{"type":"term","date":"2025-01-13","ends":"2025-05-09","school":"State","load":15}`

const next_autumn =
  `{"type":"term","date":"2025-08-25","ends":"2025-12-12","school":"State","load":15}`

const short_autumn = `{"type":"short_term","term":"2024-08-19","required":6.00,"credits":3.00}`
const low_gpa = `{"type":"low_gpa","before_term":3,"required":1.80,"gpa":1.79}`

fn certificate_on(date: Str, events: [Text]) -> Certificate {
  rules = rules_json
    .replace(`"free_transfers": 0`, `"free_transfers": 1, "term_credits": 6`)
    .replace(`"credits": 24`, `"credits": 24, "gpa": 1.8`)
  history = `{"athlete":"Dana","events":[` + events.join(",") + "]}"
  certify(Rules.read(rules), History.read(history), day(date))
}

fn event(kind: Str, date: Str, members: Str) -> Text {
  "\{\"type\":\"{kind}\",\"date\":\"{date}\",{members}}"
}

fn game(date: Str) -> Text { event("game", date, `"sport":"track"`) }

fn waiver(date: Str, restores: Str) -> Text { event("waiver", date, "\"restores\":{restores}") }

fn as_json(bars: [Bar]) -> Text { bars.map(bar => json.encode(bar)).join(",") }

// Whether every sport has just these bars on the week's first days, and is cleared on the rest.
fn Certificate.is_barred_for(self, days: Int, bars: Str) -> Bool {
  expected = List<Text>.filled_by(7, at => if at < days { bars } else { "" })
  @sports.size == 2
    and @sports.all(sport => sport.week.map(shown => as_json(shown.bars)) == expected)
}

fn Certificate.is_cleared(self) -> Bool { @sports.all(sport => sport.may_compete == :all_week) }

fn Certificate.reported(self) -> List<Text> {
  @violations.map(violation => "{violation.date} {as_json(violation.bars)}")
}

fn failed_autumn() -> List<Text> {
  [
    autumn,
    spring,
    event("credits", "2024-12-17", `"earned":3,"term":"2024-08-19","graded":15,"points":9`),
    game("2025-02-01"),
  ]
}

test "a failed autumn bars the spring until a late grade makes it up" {
  events = failed_autumn() + [event("credits", "2025-02-05", `"earned":3,"term":"2024-08-19"`)]
  certificate = certificate_on("2025-02-03", events)
  expect certificate.is_barred_for(2, short_autumn)
  expect certificate.reported() == ["2025-02-01 {short_autumn}"]
  expect certificate.gpa == 0.6
  expect certificate.checkpoints[0].gpa_outcome == :not_due
  expect certificate_on("2024-12-30", events).is_cleared()
}

test "a January class neither ends the break nor makes up the autumn, but a waiver excuses it" {
  events = failed_autumn() + [
    event("term", "2024-12-30", `"ends":"2025-01-10","school":"State","load":3,"vacation":true`),
    game("2025-01-04"),
    event("credits", "2025-01-12", `"earned":3,"term":"2024-12-30"`),
  ]
  certificate = certificate_on("2025-02-03", events)
  expect certificate.credits == 6
  expect certificate.is_barred_for(7, short_autumn)
  expect certificate.reported() == ["2025-02-01 {short_autumn}"]

  waivers = [
    waiver("2025-02-06", `{"term":"2024-08-19"}`),
    waiver("2025-02-01", `{"term":"2024-12-30"}`),
  ]
  waived = certificate_on("2025-02-03", events + waivers)
  expect waived.is_barred_for(3, short_autumn)
  expect waived.reported() == certificate.reported()
  expect waived.idle_waivers.map(idle => idle.restores) == [:term(day("2024-12-30"))]
}

test "a 12-credit summer starts no clock, and brings no checkpoint early" {
  certificate = certificate_on("2025-02-03", [
    event("term", "2024-06-10", `"ends":"2024-08-02","school":"State","load":12,"vacation":true`),
    event("credits", "2024-08-05", `"earned":12,"term":"2024-06-10"`),
    game("2024-07-06"),
    autumn,
    event("credits", "2024-12-17", `"earned":6,"term":"2024-08-19"`),
    spring,
  ])
  expect certificate.clock?.started == day("2024-08-19")
  expect certificate.credits == 18
  expect certificate.checkpoints.all(checkpoint => checkpoint.outcome == :not_due)
  expect certificate.gpa is none
  expect certificate.is_cleared()
  expect certificate.reported() == [`2024-07-06 {"type":"not_full_time"}`]
}

fn first_year(spring_points: Str = "26.99") -> List<Text> {
  [
    autumn,
    spring,
    event("credits", "2024-12-17", `"earned":15,"term":"2024-08-19","graded":15,"points":27`),
    event(
      "credits",
      "2025-05-13",
      `"earned":12,"term":"2025-01-13","graded":15,"points":` + spring_points,
    ),
  ]
}

test "an average that's just short isn't rounded up" {
  short = certificate_on("2025-09-01", first_year() + [next_autumn])
  expect short.gpa == 1.79
  expect short.is_barred_for(7, low_gpa)
  expect short.checkpoints[0].outcome == :met
  expect short.checkpoints[0].gpa_outcome == :short

  enough = certificate_on("2025-09-01", first_year("27") + [next_autumn])
  expect enough.gpa == 1.8
  expect enough.is_cleared()
}

test "only a waiver of the average lifts its bar" {
  events = first_year()
    + [next_autumn, waiver("2025-08-01", `{"checkpoint":3}`), waiver("2025-09-04", `{"gpa":3}`)]
  expect certificate_on("2025-09-01", events).is_barred_for(3, low_gpa)
  expect certificate_on("2025-09-04", events).checkpoints[0].gpa_outcome == :waived
  expect certificate_on("2025-09-01", events).idle_waivers.is_empty()

  stray = certificate_on("2025-09-01", events + [waiver("2025-09-04", `{"gpa":5}`)])
  expect stray.idle_waivers.map(idle => idle.restores) == [:gpa(5)]
}

test "a transfer lowers only the total, and a summer at the new school raises the average too" {
  events = first_year() + [
    event("transfer", "2025-06-02", `"to":"Tech","credits_lost":10`),
    next_autumn.replace("State", "Tech"),
  ]
  moved = certificate_on("2025-09-01", events)
  expect moved.credits == 17
  expect moved.gpa == 1.79
  expect moved.is_barred_for(
    7,
    `{"type":"short_of_credits","before_term":3,"required":24.00,"credits":17.00},` + low_gpa,
  )

  after_summer = certificate_on(
    "2025-09-01",
    events + [
      event("term", "2025-06-09", `"ends":"2025-08-01","school":"Tech","load":7,"vacation":true`),
      event("credits", "2025-08-05", `"earned":7,"term":"2025-06-09","graded":7,"points":21`),
    ],
  )
  expect after_summer.credits == 24
  expect after_summer.gpa == 2.02
  expect after_summer.is_cleared()
}

test "credits with no term and no grades meet neither rule" {
  certificate = certificate_on("2025-09-01", [
    autumn,
    spring,
    next_autumn,
    event("credits", "2025-05-13", `"earned":30`),
  ])
  expect json.encode(certificate).contains(`"credits":30.00,"checkpoints"`)
  expect certificate.is_barred_for(
    7,
    `{"type":"low_gpa","before_term":3,"required":1.80,"gpa":0.00},`
      + `{"type":"short_term","term":"2025-01-13","required":6.00,"credits":0.00}`,
  )
}
