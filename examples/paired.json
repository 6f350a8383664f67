{
  "seed": 7,
  "reference": {"length": 8000},
  "reads": {"length": 100, "depth": 10, "fragments": {"mean": 300, "sd": 30}},
  "samples": [
    {"name": "control"},
    {"name": "patient", "changes": [
      {"type": "substitution", "at": 1200},
      {"type": "deletion", "at": 3001, "length": 600}
    ]}
  ]
}
