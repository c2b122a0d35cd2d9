{
  "sections": [
    {"id": "GYM", "credits": 3, "capacity": 1},
    {"id": "FILM", "credits": 3, "capacity": 1},
    {"id": "POETRY", "credits": 3, "capacity": 1},
    {"id": "LATIN", "credits": 3, "capacity": 1}
  ],
  "students": [
    {"id": "ann", "credit_limit": 18, "enrolled": ["GYM"]},
    {"id": "bo", "credit_limit": 18, "enrolled": ["FILM"]}
  ],
  "requests": [
    {"student": "ann", "add": "FILM", "drop": ["GYM"], "rank": 1, "group": "elective"},
    {"student": "ann", "add": "POETRY", "drop": ["GYM"], "rank": 1, "group": "elective"},
    {"student": "ann", "add": "LATIN", "drop": ["GYM"], "rank": 1, "group": "elective"},
    {"student": "bo", "add": "POETRY", "drop": ["FILM"], "rank": 2}
  ]
}
