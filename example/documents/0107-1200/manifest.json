{
  "exported_at": "2027-01-07T12:00:00+09:00",
  "sequence": 120,
  "read": {
    "staffing": 45
  },
  "files": {
    "rows.csv": "d0708584744ead5ae4b3527de47f4a8532ac966e2101e14fbbfa907867a0b613"
  }
}
