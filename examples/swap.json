{
  "sections": [
    {"id": "ART", "credits": 3, "capacity": 1,
     "meetings": [{"days": ["mon", "wed"], "start": "09:00", "end": "10:15"}]},
    {"id": "BIO", "credits": 4, "capacity": 1}
  ],
  "students": [
    {"id": "ann", "credit_limit": 16, "enrolled": ["ART"]},
    {"id": "bo", "credit_limit": 16, "enrolled": ["BIO"]}
  ],
  "requests": [
    {"student": "ann", "add": "BIO", "drop": ["ART"], "rank": 1},
    {"student": "bo", "add": "ART", "drop": ["BIO"], "rank": 2}
  ]
}
