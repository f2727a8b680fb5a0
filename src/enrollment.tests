import ./answers { certificate_on, refusal_on }
import ./samples { day, term, vacation }

fn in_fall_term(is_full_time: Bool = true) -> Enrollment {
  var enrollment = Enrollment.new()
  _ = enrollment.begin_term("State", day("2025-08-25"), day("2025-12-15"), is_full_time)
  enrollment
}

test "a full-time term lasts to its end, and then through the break" {
  expect not Enrollment.new().is_full_time(day("2025-09-01"), 10)
  expect in_fall_term().is_full_time(day("2025-12-15"), 0)
  expect not in_fall_term().is_full_time(day("2025-12-16"), 0)
  expect in_fall_term().is_full_time(day("2025-12-25"), 10)
  expect not in_fall_term().is_full_time(day("2025-12-26"), 10)
}

test "a part-time term ends the break" {
  var enrollment = in_fall_term()
  expect enrollment.begin_term("State", day("2026-01-05"), day("2026-05-10"), false) is none
  expect not enrollment.is_full_time(day("2026-01-05"), 45)
}

test "a term counts once, however its load changes" {
  begins_full_time = each(true, false)
  var enrollment = Enrollment.new()
  at_start = enrollment.begin_term("State", day("2025-08-25"), day("2025-12-15"), begins_full_time)
  at_rise = enrollment.change_load(day("2025-09-01"), true)
  expect (if begins_full_time { at_start } else { at_rise }) == :next_number
  expect (if begins_full_time { at_rise } else { at_start }) is none
  expect enrollment.change_load(day("2025-09-02"), false) is none
  expect not enrollment.is_full_time(day("2025-09-02"), 45)
  expect enrollment.change_load(day("2025-09-03"), true) is none
  expect enrollment.is_full_time(day("2025-09-03"), 45)
}

test "a transfer ends the term, and the new school's counts too, with the same number" {
  var enrollment = in_fall_term()
  enrollment.transfer(day("2025-10-01"), "Tech")
  expect not enrollment.is_full_time(day("2025-10-01"), 45)
  expect enrollment.begin_term("Tech", day("2025-10-01"), day("2025-12-20"), true) == :shared_number
}

test "enrollment that makes no sense is refused" {
  var fresh = Enrollment.new(), enrolled = in_fall_term()
  (begins, ends) = (day("2026-01-12"), day("2026-05-10"))
  expect fresh.transfer(begins, "Tech") fails :no_school_to_leave
  expect fresh.change_load(begins, true) fails :load_outside_term
  expect enrolled.begin_term("State", ends, begins, true) fails :term_ends_early
  expect enrolled.begin_term("State", day("2025-12-15"), ends, true) fails :terms_overlap
  expect enrolled.begin_term("Tech", begins, ends, true) fails :missing_transfer
  expect enrolled.transfer(begins, "State") fails :same_school
  expect enrolled.change_load(day("2025-12-16"), true) fails :load_outside_term
  _ = enrolled.change_load(day("2025-12-15"), false)
  expect enrolled.change_load(day("2025-12-15"), true) fails :two_loads
}

test "a term of more than 366 days is refused, even in a vacation or part time" {
  ends = each("2042-12-13", "2025-08-20")
  long = each(
    term("2024-08-19", ends, load: 15),
    term("2024-08-19", ends, load: 6),
    vacation("2024-08-19", ends, load: 15),
  )
  expect refusal_on("2025-05-12", [long]) == "2024-08-19: the term lasts more than a year"
}

test "a term may last 366 days, whether or not one is a leap day" {
  longest = each(term("2024-08-19", "2025-08-19", load: 15), term("2023-10-14", "2024-10-13"))
  certificate = certificate_on("2024-10-07", [longest])
  expect certificate.sports.map(sport => sport.may_compete) == [:all_week, :all_week]
}
