{
  "name": "Hire bike 7, downhill",
  "components": {
    "frame": {"name": "Downhill frame", "kind": "frame",
      "offers": {"steerer": {"standards": ["tapered"]}, "axle": {"standards": ["12x157"]}, "brake mount": {"standards": ["PM 180"]}, "hanger": {"standards": ["standard"]}, "seat tube": {"standards": ["30.9"]}}},
    "fork": {"name": "Dual crown fork, 200 mm", "kind": "fork",
      "fits": {"steerer": {"standards": ["tapered"]}},
      "offers": {"axle": {"standards": ["20x110"]}, "brake mount": {"standards": ["PM 203"], "limits": [{"measure": "diameter", "max": 220}]}},
      "measures": {"axle to crown": 601}},
    "front wheel": {"name": "Front wheel, 20x110, 6-bolt", "kind": "front wheel",
      "fits": {"axle": {"standards": ["20x110"]}},
      "offers": {"rotor mount": {"standards": ["6-bolt"]}}},
    "front rotor": {"name": "203 mm 6-bolt rotor", "kind": "rotor",
      "fits": {"rotor mount": {"standards": ["6-bolt"]}, "brake mount": {"standards": ["PM 203"]}},
      "measures": {"diameter": 203}},
    "rear wheel": {"name": "Rear wheel, 12x157, 6-bolt, HG", "kind": "rear wheel",
      "fits": {"axle": {"standards": ["12x157"]}},
      "offers": {"rotor mount": {"standards": ["6-bolt"]}, "freehub": {"standards": ["HG"]}}},
    "rear rotor": {"name": "180 mm 6-bolt rotor", "kind": "rotor",
      "fits": {"rotor mount": {"standards": ["6-bolt"]}, "brake mount": {"standards": ["PM 180"]}},
      "measures": {"diameter": 180}},
    "cassette": {"name": "7-speed 11-25 cassette, HG", "kind": "cassette",
      "fits": {"freehub": {"standards": ["HG"]}},
      "offers": {"gears": {"standards": ["7-speed"]}},
      "measures": {"largest cog": 25}},
    "derailleur": {"name": "Gravity 7-speed derailleur", "kind": "derailleur",
      "fits": {"hanger": {"standards": ["standard"]}, "gears": {"standards": ["7-speed"], "limits": [{"measure": "largest cog", "max": 28}]}},
      "offers": {"cable": {"standards": ["Gravity 7"]}}},
    "shifter": {"name": "Gravity 7-speed shifter", "kind": "shifter",
      "fits": {"cable": {"standards": ["Gravity 7"]}}},
    "seatpost": {"name": "Rigid post, 30.9", "kind": "seatpost",
      "fits": {"seat tube": {"standards": ["30.9"]}},
      "measures": {"insertion": 120}}
  },
  "connections": [
    {"point": "steerer", "host": "frame", "guest": "fork"},
    {"point": "axle", "host": "fork", "guest": "front wheel"},
    {"point": "rotor mount", "host": "front wheel", "guest": "front rotor"},
    {"point": "brake mount", "host": "fork", "guest": "front rotor"},
    {"point": "axle", "host": "frame", "guest": "rear wheel"},
    {"point": "rotor mount", "host": "rear wheel", "guest": "rear rotor"},
    {"point": "brake mount", "host": "frame", "guest": "rear rotor"},
    {"point": "freehub", "host": "rear wheel", "guest": "cassette"},
    {"point": "hanger", "host": "frame", "guest": "derailleur"},
    {"point": "gears", "host": "cassette", "guest": "derailleur"},
    {"point": "cable", "host": "derailleur", "guest": "shifter"},
    {"point": "seat tube", "host": "frame", "guest": "seatpost"}
  ],
  "limits": [
    {"component": "fork", "measure": "axle to crown", "min": 590, "max": 610},
    {"component": "front rotor", "measure": "diameter", "min": 203},
    {"component": "rear rotor", "measure": "diameter", "min": 180, "max": 203},
    {"component": "seatpost", "measure": "insertion", "max": 160}
  ]
}
