{
  "exported_at": "2027-01-07T03:00:00+09:00",
  "sequence": 40,
  "read": {
    "branch": 7
  },
  "files": {
    "rows.csv": "f28f4d2dbc8df2f0b931afb01096ec1111f36c11de7881f7e3b2eadfb0f17387"
  }
}
