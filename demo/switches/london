{
  "version": "41",
  "rules": [
    {"prefix": "4420", "routes": [{"to": {"switch": "city"}, "strip": 2, "add": "0"}]},
    {"prefix": "5001", "routes": [{"to": {"operator": "Borealis"}, "strip": 4}]}
  ]
}
