{
  "seed": 7,
  "reference": {"length": 2000},
  "samples": [
    {"name": "control"},
    {"name": "patient", "random_substitutions": 50, "changes": [
      {"type": "deletion", "at": 801, "length": 20}
    ]}
  ]
}
