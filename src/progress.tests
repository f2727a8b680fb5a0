import ./samples { day }

const second = Checkpoint { before_term: 2, credits: 12 }
const third = Checkpoint { before_term: 3, credits: 24 }

fn after_terms(terms: Int, credits: Credits) -> Progress {
  var progress = Progress.new()
  progress.earn(credits) catch _ { panic("a few credits fit") }
  for _ in 0..terms { progress.begin_numbered_term(day("2025-08-25")) }
  progress
}

test "a checkpoint falls due as its term begins, and the exact total meets it" {
  expect after_terms(2, 0).outcome(third) == :not_due
  expect after_terms(3, 23.99).outcome(third) == :short
  expect after_terms(3, 24).outcome(third) == :met
  expect after_terms(4, 23.99).outcome(third) == :short
}

test "a shortfall can be made up, and lost credits can open one" {
  var progress = after_terms(3, 21)
  progress.earn(3)
  expect progress.outcome(third) == :made_up
  progress.lose(0.5)
  expect progress.outcome(third) == :short
}

test "a waiver excuses just the checkpoint that it names" {
  var progress = after_terms(3, 0)
  expect progress.waive(3, [second, third])
  expect not progress.waive(3, [second, third])
  expect not progress.waive(4, [second, third])
  expect progress.outcome(third) == :waived
  expect progress.outcome(second) == :short
}

test "credits can't go below zero or overflow" {
  var progress = after_terms(0, 10)
  expect progress.lose(10.01) fails :lost_unearned
  expect progress.earn(92233720368547758.07) fails :too_many_credits
}
