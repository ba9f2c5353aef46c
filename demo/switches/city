{
  "version": "7",
  "rules": [
    {"prefix": "02079460", "routes": [{"to": {"operator": "Albion"}}]},
    {"prefix": "020794602", "routes": [{"to": {"switch": "london"}, "add": "5001"}]},
    {"prefix": "020794603", "routes": [{"to": {"operator": "Albion"}}, {"to": {"switch": "docks"}}]},
    {"prefix": "020794604", "routes": [{"to": {"switch": "docks"}}]},
    {"prefix": "020794605", "routes": []}
  ]
}
