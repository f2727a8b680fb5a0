// Says when each part of a standing is what the rulebook makes of a record. The replay keeps all of
// these true, which is how the rulebook reaches the certificate. None of this is built.
import ./enrollment { Enrollment }
import ./history { Event }
import ./progress { Progress }
import ./rulebook {
  credit_units, full_time_terms, has_been_full_time, is_the_clock, is_the_start, is_waived,
}
import ./rules { Rules }
import ./standing { Standing }

pub spec fn agrees(standing: Standing, rules: Rules) -> Bool {
  record = standing.record
  is_the_clock(standing.clock, rules, record)
    and standing.progress.credits.units == credit_units(record)
    and term_agrees(standing.enrollment, rules, record)
    and starts_agree(standing.progress, rules, record)
    and excuses_agree(standing.progress, rules, record)
}

pub spec fn term_agrees(enrollment: Enrollment, rules: Rules, record: [Event]) -> Bool {
  opaque
  if enrollment.term is some(term) { term.was_ever_full_time == has_been_full_time(rules, record) }
}

pub spec fn starts_agree(progress: Progress, rules: Rules, record: [Event]) -> Bool {
  opaque
  starts = full_time_terms(rules, record)
  progress.term_starts.size == starts.size
    and every at, start in starts { is_the_start(progress.term_starts[at], start) }
}

pub spec fn excuses_agree(progress: Progress, rules: Rules, record: [Event]) -> Bool {
  opaque
  every checkpoint in rules.checkpoints {
    progress.waived_terms.has(checkpoint.before_term)
      == is_waived(record, :checkpoint(checkpoint.before_term))
  }
}
