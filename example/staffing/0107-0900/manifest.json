{
  "exported_at": "2027-01-07T09:00:00+09:00",
  "sequence": 47,
  "read": {
    "branch": 9
  },
  "files": {
    "rows.csv": "7c38d0ba24c1b617582d657e9b1b8c884a8a597896ba563ca5d22942f27c0410"
  }
}
