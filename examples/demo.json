{
  "seed": 2027,
  "reference": {
    "length": 2000,
    "gc_content": 0.42,
    "repeats": [
      {"at": [301], "unit": "CA", "copies": 12},
      {"at": [701, 1601], "unit_length": 150}
    ]
  },
  "reads": {"length": 100, "depth": 10, "error_rate": 0.01},
  "samples": [
    {"name": "control"},
    {"name": "patient", "changes": [
      {"type": "substitution", "at": 120},
      {"type": "deletion", "at": 319, "length": 4},
      {"type": "insertion", "after": 540, "bases": "GATTACA"},
      {"type": "inversion", "at": 1101, "length": 30}
    ]}
  ]
}
