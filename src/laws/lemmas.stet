// The proofs of laws.stet, which go through the rulebook. Each law has a `why_` lemma at the top of
// a part, which repeats it and proves it. records.stet has the lemmas that several parts share.
// None of this is built.
part in_good_standing, later_games, own_load, possible_numbers, records, reported_games, same_games
part same_study, vacation_days

import time { Date }
import ../agreement { as_of_is_start, regular_is_on_record, reported_if_barred }
import ../certificate { SportReport, are_the_checkpoints, certify, has_the_seasons, has_the_week }
import ../clock { EligibilityClock }
import ../history {
  Event, Game, History, LoadChange, Term, changes_old_term, has_transfer_on, is_in_order,
  is_left_on, may_follow, only_old_term_covers, places_load_changes, transfer_ends_any_term,
}
import ../laws {
  are_latest_two, are_on_the_scale, begins_full_time, came_true, cost_nothing, earned_by,
  goes_by_change, goes_by_own_load, graded_by, has_average, has_matching_reports,
  has_no_change_of_its_own, has_no_game_after, has_one_more, has_played, has_recent_term,
  has_same_forecasts, has_same_full_time_days, has_same_seasons, is_about_study, is_cleared_on,
  is_elsewhere, is_granted_by, is_in_term, is_in_vacation, is_last_game_day, is_latest_change,
  points_by, rests_on_recent_terms, runs_to_end_of, study_of, warns_of, without_exhibitions,
}
import ../rulebook {
  are_the_bars, are_the_violations, as_of, counted_terms, day_left_midterm, days_granted,
  days_past_anniversary, free_games_of, game_count, gpa_units, graded_units, has_been_full_time,
  is_accepted, is_bar, is_brief, is_enrolled, is_game_of, is_spent, is_the_clock, is_the_forecast,
  is_vacation, is_waived, is_waiver_of, latest_load, latest_move, makes_full_time, makes_sense,
  point_units, previous_term, school_of, seasons_added, seasons_spent, term_units, when_due,
  without_vacations,
}
import ../rules { Checkpoint, Credits, Gpa, Rules }
import ../standing { Bar, LowGpa, Violation, is_reported, starts_with_study }
import ../term_credits { ShortTerm }
