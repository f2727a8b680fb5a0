// Says when each part of a standing is what the rulebook makes of a record. The replay keeps all of
// these true, which is how the rulebook reaches the certificate. None of this is built.
import time { Date }
import ./enrollment { Enrollment }
import ./history { Event, may_follow }
import ./progress { Progress, TermStart }
import ./rulebook {
  as_start, brings_wait, credit_units, full_time_terms, has_been_full_time, has_full_load,
  is_the_clock, is_wait, is_waived, latest_move, makes_full_time, opens_full_time_term, school_of,
  transfer_count,
}
import ./rules { Rules }
import ./standing { Standing }
import ./transfers { Transfers, Wait }

pub spec fn agrees(standing: Standing, rules: Rules) -> Bool {
  record = standing.record
  is_the_clock(standing.clock, rules, record)
    and standing.progress.credits.units == credit_units(record)
    and term_agrees(standing.enrollment, rules, record)
    and starts_agree(standing.progress, rules, record)
    and excuses_agree(standing.progress, rules, record)
    and waits_agree(standing.transfers, rules, record)
}

pub spec fn term_agrees(enrollment: Enrollment, rules: Rules, record: [Event]) -> Bool {
  enrollment.school == school_of(record)
    and if latest_move(record) is some(:term(latest)) {
      enrollment.term is some(term)
        and term.ends == latest.ends
        and term.is_full_time == has_full_load(rules, record)
        and term.was_ever_full_time == has_been_full_time(rules, record)
    } else {
      enrollment.term is none
    }
}

pub spec fn starts_agree(progress: Progress, rules: Rules, record: [Event]) -> Bool {
  opaque
  progress.term_starts.map(start => as_start(start)) == full_time_terms(rules, record)
}

pub spec fn excuses_agree(progress: Progress, rules: Rules, record: [Event]) -> Bool {
  opaque
  every checkpoint in rules.checkpoints {
    progress.waived_terms.has(checkpoint.before_term)
      == is_waived(record, :checkpoint(checkpoint.before_term))
  }
}

pub spec fn waits_agree(transfers: Transfers, rules: Rules, record: [Event]) -> Bool {
  opaque
  transfers.dates.size == transfer_count(record)
    and every wait: Wait { transfers.waits.has(wait) == is_wait(wait, rules, record) }
}

// The lemmas below say how one more event changes the rulebook's answers.

pub proof fn term_after(rules: Rules, record: [Event], event: Event) {
  spec longer = record + [event]
  claim latest_move(longer)
    == if event is :term(_) | :transfer(_) { some(event) } else { latest_move(record) }
  claim has_full_load(rules, longer)
    == if event is :term(_) | :load_change(_) {
      makes_full_time(rules, event)
    } else {
      has_full_load(rules, record)
    }

  claim has_been_full_time(rules, longer)
    == (makes_full_time(rules, event)
      or (event is not :term(_) and has_been_full_time(rules, record)))
}

pub proof fn starts_after(
  before: Progress,
  after: Progress,
  rules: Rules,
  record: [Event],
  event: Event,
) {
  require starts_agree(before, rules, record), before.credits.units == credit_units(record)
  require after.term_starts
    == if opens_full_time_term(rules, record, event) {
      before.term_starts + [TermStart { date: event.date(), credits: before.credits }]
    } else {
      before.term_starts
    }

  claim starts_agree(after, rules, record + [event])
}

pub proof fn waits_after(rules: Rules, record: [Event], event: Event) {
  require every earlier in record { may_follow(earlier, event) }
  claim every date: Date {
    brings_wait(rules, record + [event], date) == match event {
      :transfer(transfer) if transfer.date == date => brings_wait(rules, record, date)
        or (rules.transfer_wait_days > 0 and transfer_count(record) >= rules.free_transfers)
      :waiver(waiver) if waiver.restores == :transfer(date) => false
      else => brings_wait(rules, record, date)
    }
  }
}
