{
  "year_starts": {"month": 8, "day": 1},
  "clock_years": 5,
  "seasons_per_sport": 4,
  "full_time_credits": 12,
  "break_days": 45,
  "free_transfers": 0,
  "transfer_wait_days": 365,
  "checkpoints": [
    {"before_term": 3, "credits": 24, "gpa": 1.8},
    {"before_term": 5, "credits": 48},
    {"before_term": 7, "credits": 72}
  ],
  "term_credits": 6,
  "sports": {
    "football": {"free_games": 4},
    "track": {"free_games": 0}
  }
}
