{
  "rooms": [
    {"name": "101", "neighbors": ["102"], "quiet": [{"from": "22:00", "until": "06:00"}, {"from": "13:00", "until": "15:00"}]},
    {"name": "102", "neighbors": ["103"], "quiet": [{"from": "22:00", "until": "06:00"}]},
    {"name": "103", "quiet": [{"from": "22:00", "until": "06:00"}]}
  ],
  "staff": [
    {"name": "ann", "skills": ["aide"]},
    {"name": "bo", "skills": ["aide", "cleaning"]},
    {"name": "cy", "skills": ["repair"]}
  ],
  "answer_seconds": 60,
  "notice_minutes": 20
}
