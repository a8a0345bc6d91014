{
  "name": "Ana's trail bike",
  "components": {
    "frame": {"name": "Trail frame", "kind": "frame",
      "offers": {"steerer": {"standards": ["tapered"]}, "axle": {"standards": ["12x148"]}, "brake mount": {"standards": ["PM 160"]}, "hanger": {"standards": ["standard"]}, "seat tube": {"standards": ["31.6"]}}},
    "fork": {"name": "Trail fork, 140 mm", "kind": "fork",
      "fits": {"steerer": {"standards": ["tapered"]}},
      "offers": {"axle": {"standards": ["15x110"]}, "brake mount": {"standards": ["PM 160"], "limits": [{"measure": "diameter", "max": 220}]}},
      "measures": {"axle to crown": 551}},
    "front wheel": {"name": "Front wheel, 15x110, 6-bolt", "kind": "front wheel",
      "fits": {"axle": {"standards": ["15x110"]}},
      "offers": {"rotor mount": {"standards": ["6-bolt"]}}},
    "front rotor": {"name": "180 mm 6-bolt rotor", "kind": "rotor",
      "fits": {"rotor mount": {"standards": ["6-bolt"]}, "brake mount": {"standards": ["PM 180"]}},
      "measures": {"diameter": 180}},
    "rear wheel": {"name": "Rear wheel, 12x148, 6-bolt, HG", "kind": "rear wheel",
      "fits": {"axle": {"standards": ["12x148"]}},
      "offers": {"rotor mount": {"standards": ["6-bolt"]}, "freehub": {"standards": ["HG"]}}},
    "rear rotor": {"name": "160 mm 6-bolt rotor", "kind": "rotor",
      "fits": {"rotor mount": {"standards": ["6-bolt"]}, "brake mount": {"standards": ["PM 160"]}},
      "measures": {"diameter": 160}},
    "cassette": {"name": "12-speed 11-50 cassette, HG", "kind": "cassette",
      "fits": {"freehub": {"standards": ["HG"]}},
      "offers": {"gears": {"standards": ["12-speed"]}},
      "measures": {"largest cog": 50}},
    "derailleur": {"name": "Summit 12-speed derailleur, 2022", "kind": "derailleur",
      "fits": {"hanger": {"standards": ["standard"]}, "gears": {"standards": ["12-speed"], "limits": [{"measure": "largest cog", "max": 50}]}},
      "offers": {"cable": {"standards": ["Summit 12"]}}},
    "shifter": {"name": "Summit 12-speed shifter", "kind": "shifter",
      "fits": {"cable": {"standards": ["Summit 12"]}}},
    "seatpost": {"name": "Dropper post, 31.6, 125 mm", "kind": "seatpost",
      "fits": {"seat tube": {"standards": ["31.6"]}},
      "measures": {"insertion": 225}}
  },
  "connections": [
    {"point": "steerer", "host": "frame", "guest": "fork"},
    {"point": "axle", "host": "fork", "guest": "front wheel"},
    {"point": "rotor mount", "host": "front wheel", "guest": "front rotor"},
    {"point": "brake mount", "host": "fork", "guest": "front rotor",
      "adapters": [{"name": "+20 mm brake adapter", "point": "brake mount", "fits": "PM 160", "offers": "PM 180"}]},
    {"point": "axle", "host": "frame", "guest": "rear wheel"},
    {"point": "rotor mount", "host": "rear wheel", "guest": "rear rotor"},
    {"point": "brake mount", "host": "frame", "guest": "rear rotor"},
    {"point": "freehub", "host": "rear wheel", "guest": "cassette"},
    {"point": "hanger", "host": "frame", "guest": "derailleur"},
    {"point": "gears", "host": "cassette", "guest": "derailleur"},
    {"point": "cable", "host": "derailleur", "guest": "shifter"},
    {"point": "seat tube", "host": "frame", "guest": "seatpost"}
  ],
  "limits": [
    {"component": "fork", "measure": "axle to crown", "min": 541, "max": 571},
    {"component": "front rotor", "measure": "diameter", "min": 180, "max": 203},
    {"component": "rear rotor", "measure": "diameter", "max": 203},
    {"component": "seatpost", "measure": "insertion", "max": 260}
  ]
}
