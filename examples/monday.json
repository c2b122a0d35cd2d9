{
  "sections": [
    {"id": "GYM", "credits": 3, "capacity": 1},
    {"id": "FILM", "credits": 3, "capacity": 0},
    {"id": "POETRY", "credits": 3, "capacity": 1}
  ],
  "students": [
    {"id": "ann", "credit_limit": 18, "enrolled": ["GYM"]},
    {"id": "bo", "credit_limit": 18}
  ],
  "requests": [
    {"student": "ann", "add": "FILM", "drop": ["GYM"], "rank": 1, "group": "elective"},
    {"student": "ann", "add": "POETRY", "drop": ["GYM"], "rank": 1, "group": "elective"},
    {"student": "bo", "add": "GYM", "rank": 2},
    {"student": "bo", "add": "POETRY", "rank": 3}
  ]
}
