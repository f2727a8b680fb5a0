{
  "athlete": "Sam Okafor",
  "events": [
    {"type": "term", "date": "2024-06-10", "ends": "2024-08-02", "school": "State", "load": 12, "vacation": true},
    {"type": "credits", "date": "2024-08-05", "term": "2024-06-10", "earned": 12, "graded": 12, "points": 24},
    {"type": "term", "date": "2024-08-19", "ends": "2024-12-13", "school": "State", "load": 15},
    {"type": "game", "date": "2024-08-24", "sport": "football", "exhibition": true},
    {"type": "game", "date": "2024-09-07", "sport": "football"},
    {"type": "game", "date": "2024-09-14", "sport": "football"},
    {"type": "game", "date": "2024-09-21", "sport": "football"},
    {"type": "game", "date": "2024-09-28", "sport": "football"},
    {"type": "credits", "date": "2024-12-17", "term": "2024-08-19", "earned": 15, "graded": 15, "points": 36},
    {"type": "term", "date": "2025-01-13", "ends": "2025-05-09", "school": "State", "load": 15},
    {"type": "credits", "date": "2025-05-13", "term": "2025-01-13", "earned": 3, "graded": 12, "points": 6},
    {"type": "term", "date": "2025-08-25", "ends": "2025-12-12", "school": "State", "load": 15},
    {"type": "game", "date": "2025-08-30", "sport": "football", "exhibition": true},
    {"type": "credits", "date": "2025-09-04", "term": "2025-01-13", "earned": 3, "graded": 3, "points": 12}
  ]
}
