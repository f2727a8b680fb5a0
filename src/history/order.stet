// The order that a history's events take effect in.
part of history

// The events in the order that they take effect.
pub fn History.in_order(self) -> List<Event> {
  claim is_permutation(result, @events)
  claim is_in_order(result)
  claim places_load_changes(result, @events)

  departures = @departures()

  // A waiver that waited for its transfer comes before any that was granted after it.
  @events.sorted_by(event => {
    dated = if event is :waiver(waiver) { waiver.date } else { event.date() }
    is_to_old_term = event is :load_change(change) and departures.is_to_old_term(change)
    (event.date(), place_in_day(event, is_to_old_term), dated)
  })
}

// The order of events within a day. Credits come before the checkpoint that a term brings, and
// games come last, so that everything else on their day applies to them.
table place_in_day(event: Event, is_to_old_term: Bool) -> Int {
  :credits(_)     | _     => 0
  :load_change(_) | true  => 1
  :transfer(_)    | _     => 2
  :term(_)        | _     => 3
  :load_change(_) | false => 4
  :waiver(_)      | _     => 5
  :game(_)        | _     => 6
}

// Whether `late` may come after `early`. This is written without `place_in_day`, which it checks.
// A load change's place depends on the rest of the history, so `places_load_changes` gives that.
pub spec fn may_follow(early: Event, late: Event) -> Bool {
  if early.date() != late.date() { return early.date() < late.date() }

  match early {
    :credits(_) => true
    :transfer(_) => late is not :credits(_)
    :term(_) => late is :term(_) | :load_change(_) | :waiver(_) | :game(_)
    :load_change(_) => late is not :credits(_)
    :waiver(first) => late is :game(_) or (late is :waiver(second) and first.date <= second.date)
    :game(_) => late is :game(_)
  }
}

pub spec fn is_in_order(events: [Event]) -> Bool {
  every late in 0..events.size {
    every early in 0..late { may_follow(events[early], events[late]) }
  }
}
