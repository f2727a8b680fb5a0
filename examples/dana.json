{
  "athlete": "Dana Reyes",
  "events": [
    {"type": "term", "date": "2024-08-19", "ends": "2024-12-13", "school": "State", "load": 12},
    {"type": "game", "date": "2024-09-07", "sport": "football"},
    {"type": "game", "date": "2024-09-14", "sport": "football"},
    {"type": "credits", "date": "2024-12-13", "earned": 12},
    {"type": "term", "date": "2025-01-13", "ends": "2025-05-09", "school": "State", "load": 15},
    {"type": "game", "date": "2025-03-22", "sport": "track"},
    {"type": "credits", "date": "2025-05-09", "earned": 15},
    {"type": "waiver", "date": "2025-05-20", "restores": {"season": {"sport": "track", "year": 2024}}},
    {"type": "transfer", "date": "2025-06-02", "to": "Tech", "credits_lost": 4.5},
    {"type": "term", "date": "2025-08-25", "ends": "2025-12-12", "school": "Tech", "load": 15},
    {"type": "game", "date": "2025-09-06", "sport": "football"},
    {"type": "credits", "date": "2025-12-12", "earned": 15},
    {"type": "term", "date": "2026-01-12", "ends": "2026-05-08", "school": "Tech", "load": 12},
    {"type": "waiver", "date": "2026-02-02", "restores": {"transfer": "2025-06-02"}},
    {"type": "game", "date": "2026-04-11", "sport": "track"},
    {"type": "credits", "date": "2026-05-08", "earned": 12},
    {"type": "term", "date": "2026-08-24", "ends": "2026-12-11", "school": "Tech", "load": 12},
    {"type": "game", "date": "2026-09-05", "sport": "football"},
    {"type": "game", "date": "2026-09-12", "sport": "football"},
    {"type": "game", "date": "2026-09-19", "sport": "football"},
    {"type": "game", "date": "2026-09-26", "sport": "football"}
  ]
}
