{
  "exported_at": "2027-01-07T06:00:00+09:00",
  "sequence": 110,
  "read": {
    "staffing": 40
  },
  "files": {
    "rows.csv": "4d50b57cfd86c259ab9f1ed8998c27078a81494810f8b5f1f057f252fc5b692f"
  }
}
