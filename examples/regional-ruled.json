{
  "duration": 18000,
  "places": 2,
  "problems": ["A", "B"],
  "teams": [
    {"name": "Ants", "has_confirmed_invitation": true},
    {"name": "Bees", "has_confirmed_invitation": true},
    {"name": "Cats"},
    {"name": "Dogs"}
  ],
  "rulings": [{"team": "Bees", "problem": "B", "submitted_at": 4800, "decision": "uphold"}],
  "policy": {"fair_notice": 3600, "refunds_idle_time": true},
  "submissions": [
    {"id": 1, "team": "Cats", "problem": "A", "submitted_at": 900, "announced_at": 930,
     "original": "accepted", "corrected": "accepted"},
    {"id": 2, "team": "Ants", "problem": "A", "submitted_at": 1200, "announced_at": 1230,
     "original": "accepted", "corrected": "accepted"},
    {"id": 3, "team": "Bees", "problem": "A", "submitted_at": 1500, "announced_at": 1530,
     "original": "accepted", "corrected": "accepted"},
    {"id": 4, "team": "Cats", "problem": "B", "submitted_at": 3600, "announced_at": 3630,
     "original": "rejected", "corrected": "accepted"},
    {"id": 5, "team": "Cats", "problem": "B", "submitted_at": 4500, "announced_at": 4530,
     "original": "rejected", "corrected": "rejected"},
    {"id": 6, "team": "Bees", "problem": "B", "submitted_at": 4800, "announced_at": 4830,
     "original": "accepted", "corrected": "rejected"},
    {"id": 7, "team": "Cats", "problem": "B", "submitted_at": 5400, "announced_at": 5430,
     "original": "rejected", "corrected": "accepted"},
    {"id": 8, "team": "Ants", "problem": "B", "submitted_at": 6000, "announced_at": 6030,
     "original": "accepted", "corrected": "accepted"},
    {"id": 9, "team": "Dogs", "problem": "A", "submitted_at": 7200, "announced_at": 7230,
     "original": "accepted", "corrected": "rejected", "correction_announced_at": 9030},
    {"id": 10, "team": "Dogs", "problem": "A", "submitted_at": 9600, "announced_at": 9630,
     "original": "accepted", "corrected": "accepted"}
  ]
}
