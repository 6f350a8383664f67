{
  "seed": 1,
  "reference": {"length": 70, "repeats": [{"at": [1], "unit": "GATTACA", "copies": 10}]},
  "reads": {"length": 69, "depth": 2, "error_rate": 0.02},
  "samples": [
    {"name": "s", "changes": [
      {"type": "inversion", "at": 64, "length": 3},
      {"type": "deletion", "at": 11, "length": 1}
    ]}
  ]
}
