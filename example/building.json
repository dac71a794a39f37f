{
  "areas": ["street", "courtyard", "lobby", "landing-1", "landing-2", "east-2", "west-2", "terrace"],
  "front_desk": "lobby",
  "apartments": {"101": "landing-1", "201": "east-2", "202": "west-2", "203": "terrace"},
  "doors": [
    {"name": "gate",         "from": "street",    "to": "courtyard", "step_free": true},
    {"name": "entrance",     "from": "courtyard", "to": "lobby",     "step_free": true},
    {"name": "stairs",       "from": "courtyard", "to": "landing-1", "step_free": false},
    {"name": "elevator-1",   "from": "lobby",     "to": "landing-1", "step_free": true, "panel": "elevator"},
    {"name": "elevator-2",   "from": "lobby",     "to": "landing-2", "step_free": true, "panel": "elevator"},
    {"name": "east-door",    "from": "landing-2", "to": "east-2",    "step_free": true},
    {"name": "west-door",    "from": "landing-2", "to": "west-2",    "step_free": true},
    {"name": "east-terrace", "from": "east-2",    "to": "terrace",   "step_free": true},
    {"name": "west-terrace", "from": "west-2",    "to": "terrace",   "step_free": false}
  ]
}
