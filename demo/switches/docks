{
  "version": "19",
  "rules": [
    {"prefix": "020794603", "routes": [{"to": {"operator": "Albion"}}, {"to": {"switch": "city"}}]},
    {"prefix": "0207946040", "routes": [{"to": {"switch": "london"}, "strip": 1, "add": "44"}]}
  ]
}
