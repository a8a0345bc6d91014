{
  "parts": [
    {"name": "160 mm 6-bolt rotor", "kind": "rotor", "bin": "B1", "price": 24.00, "quantity": 4,
      "fits": {"rotor mount": {"standards": ["6-bolt"]}, "brake mount": {"standards": ["PM 160"]}},
      "measures": {"diameter": 160}},
    {"name": "180 mm 6-bolt rotor", "kind": "rotor", "bin": "B1", "price": 28.00, "quantity": 3,
      "fits": {"rotor mount": {"standards": ["6-bolt"]}, "brake mount": {"standards": ["PM 180"]}},
      "measures": {"diameter": 180}},
    {"name": "203 mm 6-bolt rotor", "kind": "rotor", "bin": "B2", "price": 34.00, "quantity": 2,
      "fits": {"rotor mount": {"standards": ["6-bolt"]}, "brake mount": {"standards": ["PM 203"]}},
      "measures": {"diameter": 203}},
    {"name": "220 mm 6-bolt rotor", "kind": "rotor", "bin": "B2", "price": 45.00, "quantity": 2,
      "fits": {"rotor mount": {"standards": ["6-bolt"]}, "brake mount": {"standards": ["PM 220"]}},
      "measures": {"diameter": 220}},
    {"name": "180 mm Center Lock rotor", "kind": "rotor", "bin": "B3", "price": 31.50, "quantity": 2,
      "fits": {"rotor mount": {"standards": ["Center Lock"]}, "brake mount": {"standards": ["PM 180"]}},
      "measures": {"diameter": 180}},
    {"name": "203 mm Center Lock rotor", "kind": "rotor", "bin": "B3", "price": 38.00, "quantity": 0,
      "fits": {"rotor mount": {"standards": ["Center Lock"]}, "brake mount": {"standards": ["PM 203"]}},
      "measures": {"diameter": 203}},
    {"name": "Trail fork, 150 mm", "kind": "fork", "bin": "F1", "price": 549.00, "quantity": 1,
      "fits": {"steerer": {"standards": ["tapered"]}},
      "offers": {"axle": {"standards": ["15x110"]}, "brake mount": {"standards": ["PM 180"], "limits": [{"measure": "diameter", "max": 203}]}},
      "measures": {"axle to crown": 561}},
    {"name": "Trail fork, 140 mm, straight steerer", "kind": "fork", "bin": "F1", "price": 329.00, "quantity": 1,
      "fits": {"steerer": {"standards": ["straight"]}},
      "offers": {"axle": {"standards": ["15x110"]}, "brake mount": {"standards": ["PM 160"], "limits": [{"measure": "diameter", "max": 203}]}},
      "measures": {"axle to crown": 551}},
    {"name": "Enduro fork, 160 mm, straight steerer", "kind": "fork", "bin": "F2", "price": 479.00, "quantity": 1,
      "fits": {"steerer": {"standards": ["straight"]}},
      "offers": {"axle": {"standards": ["15x110"]}, "brake mount": {"standards": ["PM 180"], "limits": [{"measure": "diameter", "max": 220}]}},
      "measures": {"axle to crown": 571}},
    {"name": "Front wheel, 15x110, Center Lock", "kind": "front wheel", "bin": "W1", "price": 159.00, "quantity": 1,
      "fits": {"axle": {"standards": ["15x110"]}},
      "offers": {"rotor mount": {"standards": ["Center Lock"]}}},
    {"name": "Front wheel, 15x100, 6-bolt", "kind": "front wheel", "bin": "W1", "price": 119.00, "quantity": 2,
      "fits": {"axle": {"standards": ["15x100"]}},
      "offers": {"rotor mount": {"standards": ["6-bolt"]}}},
    {"name": "Front wheel, 20x110, Center Lock", "kind": "front wheel", "bin": "W2", "price": 199.00, "quantity": 1,
      "fits": {"axle": {"standards": ["20x110"]}},
      "offers": {"rotor mount": {"standards": ["Center Lock"]}}},
    {"name": "Front wheel, 15x100, Center Lock", "kind": "front wheel", "bin": "W2", "price": 125.00, "quantity": 1,
      "fits": {"axle": {"standards": ["15x100"]}},
      "offers": {"rotor mount": {"standards": ["Center Lock"]}}},
    {"name": "Rear wheel, 12x148, 6-bolt, XD", "kind": "rear wheel", "bin": "W9", "price": 219.00, "quantity": 1,
      "fits": {"axle": {"standards": ["12x148"]}},
      "offers": {"rotor mount": {"standards": ["6-bolt"]}, "freehub": {"standards": ["XD"]}}},
    {"name": "Rear wheel, 12x142, 6-bolt, HG", "kind": "rear wheel", "bin": "W10", "price": 149.00, "quantity": 1,
      "fits": {"axle": {"standards": ["12x142"]}},
      "offers": {"rotor mount": {"standards": ["6-bolt"]}, "freehub": {"standards": ["HG"]}}},
    {"name": "Rear wheel, 12x148, Center Lock, HG", "kind": "rear wheel", "bin": "W10", "price": 189.00, "quantity": 1,
      "fits": {"axle": {"standards": ["12x148"]}},
      "offers": {"rotor mount": {"standards": ["Center Lock"]}, "freehub": {"standards": ["HG"]}}},
    {"name": "12-speed 11-50 cassette, HG", "kind": "cassette", "bin": "D1", "price": 79.00, "quantity": 2,
      "fits": {"freehub": {"standards": ["HG"]}},
      "offers": {"gears": {"standards": ["12-speed"]}},
      "measures": {"largest cog": 50}},
    {"name": "12-speed 10-50 cassette, XD", "kind": "cassette", "bin": "D1", "price": 149.00, "quantity": 1,
      "fits": {"freehub": {"standards": ["XD"]}},
      "offers": {"gears": {"standards": ["12-speed"]}},
      "measures": {"largest cog": 50}},
    {"name": "12-speed 11-52 cassette, HG", "kind": "cassette", "bin": "D2", "price": 95.00, "quantity": 1,
      "fits": {"freehub": {"standards": ["HG"]}},
      "offers": {"gears": {"standards": ["12-speed"]}},
      "measures": {"largest cog": 52}},
    {"name": "7-speed 11-25 cassette, HG", "kind": "cassette", "bin": "D2", "price": 32.00, "quantity": 3,
      "fits": {"freehub": {"standards": ["HG"]}},
      "offers": {"gears": {"standards": ["7-speed"]}},
      "measures": {"largest cog": 25}},
    {"name": "Summit 12-speed derailleur", "kind": "derailleur", "bin": "D3", "price": 109.00, "quantity": 2,
      "fits": {"hanger": {"standards": ["standard"]}, "gears": {"standards": ["12-speed"], "limits": [{"measure": "largest cog", "max": 52}]}},
      "offers": {"cable": {"standards": ["Summit 12"]}}},
    {"name": "Ridge 12-speed derailleur", "kind": "derailleur", "bin": "D3", "price": 74.00, "quantity": 1,
      "fits": {"hanger": {"standards": ["standard"]}, "gears": {"standards": ["12-speed"], "limits": [{"measure": "largest cog", "max": 51}]}},
      "offers": {"cable": {"standards": ["Ridge 12"]}}},
    {"name": "Gravity 7-speed derailleur", "kind": "derailleur", "bin": "D4", "price": 89.00, "quantity": 1,
      "fits": {"hanger": {"standards": ["standard"]}, "gears": {"standards": ["7-speed"], "limits": [{"measure": "largest cog", "max": 28}]}},
      "offers": {"cable": {"standards": ["Gravity 7"]}}},
    {"name": "Ridge 12-speed shifter", "kind": "shifter", "bin": "D5", "price": 32.00, "quantity": 2,
      "fits": {"cable": {"standards": ["Ridge 12"]}}},
    {"name": "Summit 12-speed shifter", "kind": "shifter", "bin": "D5", "price": 41.00, "quantity": 1,
      "fits": {"cable": {"standards": ["Summit 12"]}}},
    {"name": "Dropper post, 31.6, 150 mm", "kind": "seatpost", "bin": "S1", "price": 169.00, "quantity": 1,
      "fits": {"seat tube": {"standards": ["31.6"]}},
      "measures": {"insertion": 245}},
    {"name": "Dropper post, 30.9, 125 mm", "kind": "seatpost", "bin": "S1", "price": 139.00, "quantity": 2,
      "fits": {"seat tube": {"standards": ["30.9"]}},
      "measures": {"insertion": 220}},
    {"name": "Dropper post, 31.6, 210 mm", "kind": "seatpost", "bin": "S2", "price": 229.00, "quantity": 1,
      "fits": {"seat tube": {"standards": ["31.6"]}},
      "measures": {"insertion": 310}},
    {"name": "Rigid post, 27.2", "kind": "seatpost", "bin": "S2", "price": 25.00, "quantity": 3,
      "fits": {"seat tube": {"standards": ["27.2"]}},
      "measures": {"insertion": 150}}
  ],
  "adapters": [
    {"name": "+20 mm brake adapter", "point": "brake mount", "bin": "A1", "price": 12.00, "quantity": 3,
      "fits": "PM 160", "offers": "PM 180"},
    {"name": "+23 mm brake adapter", "point": "brake mount", "bin": "A2", "price": 14.00, "quantity": 2,
      "fits": "PM 180", "offers": "PM 203", "stacks_on": ["+20 mm brake adapter"]},
    {"name": "+60 mm brake adapter", "point": "brake mount", "bin": "A2", "price": 19.00, "quantity": 1,
      "fits": "PM 160", "offers": "PM 220"},
    {"name": "+17 mm brake adapter", "point": "brake mount", "bin": "A2", "price": 14.00, "quantity": 1,
      "fits": "PM 203", "offers": "PM 220"},
    {"name": "Center Lock to 6-bolt adapter", "point": "rotor mount", "bin": "A3", "price": 16.50, "quantity": 2,
      "fits": "Center Lock", "offers": "6-bolt", "limits": [{"measure": "diameter", "max": 203}]},
    {"name": "Front Boost spacer kit", "point": "axle", "bin": "A10", "price": 18.00, "quantity": 1,
      "fits": "15x110", "offers": "15x100"},
    {"name": "Rear Boost spacer kit", "point": "axle", "bin": "A10", "price": 22.00, "quantity": 1,
      "fits": "12x148", "offers": "12x142"},
    {"name": "Reducer crown race", "point": "steerer", "bin": "A11", "price": 15.00, "quantity": 2,
      "fits": "tapered", "offers": "straight", "adds": {"axle to crown": 3}},
    {"name": "31.6 to 30.9 shim", "point": "seat tube", "bin": "A12", "price": 7.50, "quantity": 4,
      "fits": "31.6", "offers": "30.9"},
    {"name": "30.9 to 27.2 shim", "point": "seat tube", "bin": "A12", "price": 7.50, "quantity": 2,
      "fits": "30.9", "offers": "27.2"}
  ]
}
