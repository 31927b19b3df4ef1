{
  "cruise": {"start": "2027-03-01T00:00", "end": "2027-03-11T00:00"},
  "rules": {
    "daily_rest": "10h",
    "weekly_rest": "77h",
    "longest_rest": "6h",
    "max_pieces": 2,
    "shortest_rest": "1h"
  },
  "people": ["Ana", "Ben", "Chidi", "Dagny"],
  "watches": [
    {"who": ["Ana"], "start": "00:00", "end": "08:00"},
    {"who": ["Ben"], "start": "08:00", "end": "16:00"},
    {"who": ["Chidi"], "start": "16:00", "end": "24:00"},
    {"who": ["Dagny"], "start": "20:00", "end": "06:00", "first_day": "2027-03-05"}
  ],
  "work": [
    {"what": "mooring", "who": ["Dagny"], "start": "2027-03-02T15:00", "end": "2027-03-03T06:20"}
  ],
  "drills": [
    {"what": "fire drill", "start": "2027-03-04T15:30", "end": "2027-03-04T16:00"}
  ]
}
