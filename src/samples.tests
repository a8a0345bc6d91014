// The files in samples/, and ways to change them for a test.

pub const stock_file: [u8] = embed "../samples/stock.json"
pub const trail_file: [u8] = embed "../samples/trail.json"
pub const downhill_file: [u8] = embed "../samples/downhill.json"

// The positions of the components, which are the same on both bikes.
pub const bike_frame = 0
pub const bike_fork = 1
pub const front_wheel = 2
pub const front_rotor = 3
pub const rear_rotor = 5
pub const cassette = 6
pub const derailleur = 7
pub const shifter = 8
pub const seatpost = 9

const digits = ascii_set("0123456789")

// Returns a file with one piece of it changed.
pub fn edited(file: [u8], from: Str, to: Str) -> List<u8> {
  require file.contains(from)

  file.replace(from, to)
}

// Returns the stock's file with this many of the item of this name.
pub fn with_quantity(stock: [u8], name: Str, quantity: Int) -> List<u8> {
  entry_at = stock.find_bytes("\"name\": \"{name}\"") else panic("the stock has no {name}")
  (before, some(after)) =
    stock[entry_at..].cut_bytes(`"quantity": `) else panic("{name} has no quantity")
  rest = after[after.skip(0, digits)..]
  concat([stock[..entry_at], before, "\"quantity\": {quantity}", rest])
}

pub fn emptied(stock: [u8], name: Str) -> List<u8> { with_quantity(stock, name, 0) }

// The trail bike, with these adapters of the rider's on its steerer.
pub fn with_steerer_adapters(adapters: Str) -> List<u8> {
  edited(trail_file, `"guest": "fork"`, `"guest": "fork", "adapters": ` + "[{adapters}]")
}

// The same, with a fork that needs them.
pub fn with_straight_steerer(adapters: Str) -> List<u8> {
  edited(
    with_steerer_adapters(adapters),
    `"fits": {"steerer": {"standards": ["tapered"]}}`,
    `"fits": {"steerer": {"standards": ["straight"]}}`,
  )
}

// The trail bike with a straight steerer, on the rider's own crown race that has these `adds`.
pub fn with_own_race(adds: Str) -> List<u8> {
  race = `{"name": "Reducer crown race", "point": "steerer", "fits": "tapered", `
    + `"offers": "straight", "adds": `
  with_straight_steerer(race + adds + "}")
}
