// How the tests ask for a certificate, and read it. These add no events, and they use the example
// rules unless a test gives others.
import ./certificate { Certificate, certify }
import ./history { Event, History }
import ./rules { Rules }
import ./samples { day, sample_rules }
import ./standing { Bar }

pub fn certificate_on(date: Str, events: [Event], rules: Rules = sample_rules()) -> Certificate {
  certify(rules, History { athlete: "Dana", events }, day(date))
}

// The refusal's date and message, or none if the history is accepted.
pub fn refusal_on(date: Str, events: [Event], rules: Rules = sample_rules()) -> Text? {
  _ = certificate_on(date, events, rules) catch refusal {
    return "{refusal.date}: {refusal.problem.message}"
  }

  none
}

// The first sport's bars on that day.
pub fn bars_on(date: Str, events: [Event], rules: Rules = sample_rules()) -> List<Bar> {
  certificate_on(date, events, rules).sports[0].week[0].bars
}

// Whether every sport may compete all week.
pub fn is_cleared(certificate: Certificate) -> Bool {
  certificate.sports.all(sport => sport.may_compete == :all_week)
}

// Whether the athlete is enrolled full time on each day of the week.
pub fn full_time_days(certificate: Certificate) -> List<Bool> {
  certificate.sports[0].week.map(shown => not shown.bars.has(:not_full_time))
}
