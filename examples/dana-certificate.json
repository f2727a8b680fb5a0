{
  "athlete": "Dana Reyes",
  "on": "2026-09-28",
  "academic_year": 2026,
  "school": "Tech",
  "clock": {
    "started": "2024-08-19",
    "last_day": "2029-08-18"
  },
  "credits": 49.50,
  "checkpoints": [
    {
      "before_term": 3,
      "required": 24.00,
      "outcome": "made_up",
      "when_due": {
        "date": "2025-08-25",
        "credits": 22.50
      }
    },
    {
      "before_term": 5,
      "required": 48.00,
      "outcome": "met",
      "when_due": {
        "date": "2026-08-24",
        "credits": 49.50
      }
    },
    {
      "before_term": 7,
      "required": 72.00,
      "outcome": "not_due"
    }
  ],
  "sports": [
    {
      "sport": "football",
      "seasons_used": 0,
      "seasons_left": 4,
      "seasons": [
        {
          "year": 2024,
          "games": 2,
          "status": "brief"
        },
        {
          "year": 2025,
          "games": 1,
          "status": "brief"
        },
        {
          "year": 2026,
          "games": 4,
          "status": "brief"
        }
      ],
      "may_compete": "all_week",
      "week": [
        {
          "date": "2026-09-28",
          "bars": [],
          "next_game_spends_season": true
        },
        {
          "date": "2026-09-29",
          "bars": [],
          "next_game_spends_season": true
        },
        {
          "date": "2026-09-30",
          "bars": [],
          "next_game_spends_season": true
        },
        {
          "date": "2026-10-01",
          "bars": [],
          "next_game_spends_season": true
        },
        {
          "date": "2026-10-02",
          "bars": [],
          "next_game_spends_season": true
        },
        {
          "date": "2026-10-03",
          "bars": [],
          "next_game_spends_season": true
        },
        {
          "date": "2026-10-04",
          "bars": [],
          "next_game_spends_season": true
        }
      ]
    },
    {
      "sport": "track",
      "seasons_used": 1,
      "seasons_left": 3,
      "seasons": [
        {
          "year": 2024,
          "games": 1,
          "status": "restored"
        },
        {
          "year": 2025,
          "games": 1,
          "status": "used"
        }
      ],
      "may_compete": "all_week",
      "week": [
        {
          "date": "2026-09-28",
          "bars": [],
          "next_game_spends_season": true
        },
        {
          "date": "2026-09-29",
          "bars": [],
          "next_game_spends_season": true
        },
        {
          "date": "2026-09-30",
          "bars": [],
          "next_game_spends_season": true
        },
        {
          "date": "2026-10-01",
          "bars": [],
          "next_game_spends_season": true
        },
        {
          "date": "2026-10-02",
          "bars": [],
          "next_game_spends_season": true
        },
        {
          "date": "2026-10-03",
          "bars": [],
          "next_game_spends_season": true
        },
        {
          "date": "2026-10-04",
          "bars": [],
          "next_game_spends_season": true
        }
      ]
    }
  ],
  "violations": [
    {
      "date": "2025-09-06",
      "sport": "football",
      "bars": [
        {
          "type": "short_of_credits",
          "before_term": 3,
          "required": 24.00,
          "credits": 22.50
        },
        {
          "type": "transfer_wait",
          "transfer": "2025-06-02",
          "last_day": "2026-06-01"
        }
      ]
    }
  ],
  "idle_waivers": [],
  "later_events": 0
}
