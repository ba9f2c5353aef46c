{
  "blocks": [
    {"first": "442079460000", "last": "442079460122", "operator": "Albion"},
    {"first": "442079460123", "last": "442079460123", "operator": "Borealis"},
    {"first": "442079460124", "last": "442079460199", "operator": "Albion"},
    {"first": "442079460200", "last": "442079460299", "operator": "Borealis"},
    {"first": "442079460300", "last": "442079460499", "operator": "Albion"}
  ]
}
