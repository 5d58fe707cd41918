{
  "exported_at": "2027-01-07T02:00:00+09:00",
  "sequence": 7,
  "read": {},
  "files": {
    "rows.csv": "716d0eb753d0ea4bb26d961c9f658096fc2eddf3c415a1c5f842c77d64443c11"
  }
}
