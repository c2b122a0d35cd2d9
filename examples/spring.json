{
  "sections": [
    {"id": "ART-110", "credits": 3, "capacity": 1,
     "meetings": [{"days": ["mon", "wed"], "start": "09:00", "end": "10:15"}]},
    {"id": "CHEM-101", "credits": 3, "capacity": 2, "labs": ["CHEM-L1", "CHEM-L2"],
     "meetings": [{"days": ["tue", "thu"], "start": "09:00", "end": "10:15"}]},
    {"id": "CHEM-L1", "credits": 1, "capacity": 1,
     "meetings": [{"days": ["fri"], "start": "13:00", "end": "16:00"}]},
    {"id": "CHEM-L2", "credits": 1, "capacity": 1,
     "meetings": [{"days": ["mon"], "start": "09:00", "end": "12:00"}]},
    {"id": "CS-201", "credits": 4, "capacity": 2, "reserved": {"cs": 2},
     "meetings": [{"days": ["mon", "wed"], "start": "14:00", "end": "15:30"}]},
    {"id": "HIST-150", "credits": 3, "capacity": 1,
     "meetings": [{"days": ["tue", "thu"], "start": "11:00", "end": "12:15"}]},
    {"id": "MATH-220", "credits": 3, "capacity": 1,
     "meetings": [{"days": ["wed", "fri"], "start": "10:00", "end": "11:00"}]}
  ],
  "students": [
    {"id": "ann", "major": "art", "credit_limit": 16, "enrolled": ["ART-110"]},
    {"id": "bo", "credit_limit": 16, "enrolled": ["CHEM-101", "CHEM-L1"]},
    {"id": "cy", "credit_limit": 16, "enrolled": ["HIST-150"]},
    {"id": "di", "major": "cs", "credit_limit": 16, "enrolled": ["MATH-220"]},
    {"id": "ed", "credit_limit": 16, "enrolled": ["CHEM-101", "CHEM-L2"]}
  ],
  "requests": [
    {"student": "ann", "add": "CHEM-101", "drop": ["ART-110"], "rank": 1},
    {"student": "bo", "add": "HIST-150", "drop": ["CHEM-101"], "rank": 1},
    {"student": "cy", "add": "ART-110", "drop": ["HIST-150"], "rank": 2},
    {"student": "ed", "add": "ART-110", "rank": 1},
    {"student": "ed", "add": "MATH-220", "rank": 1},
    {"student": "ann", "add": "CS-201", "rank": 1},
    {"student": "di", "add": "CS-201", "drop": ["MATH-220"], "rank": 2}
  ]
}
