{
  "region": "vale",
  "sheets": [
    {"name": "A1", "column": 0, "row": 0},
    {"name": "B1", "column": 1, "row": 0},
    {"name": "C1", "column": 2, "row": 0},
    {"name": "A2", "column": 0, "row": 1},
    {"name": "B2", "column": 1, "row": 1},
    {"name": "C2", "column": 2, "row": 1}
  ],
  "exports": [
    {"name": "west", "sheets": ["A1", "B1", "A2", "B2"]},
    {"name": "east", "sheets": ["C1", "C2"]}
  ]
}
