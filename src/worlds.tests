// Makes tiny random workshops, with so few standards and so little stock that things often clash.
import random { Rng }
import ./bike { Bike, BikeLimit, Build, Connection }
import ./parts { Adapter, Addition, Limit, Measure, Mount, Part, Price, Shelf }
import ./stock { Stock }

const standards = ["a", "b", "c"]
const measures = ["size", "width"]
const adapter_count = 7

pub type Shape = branching | tight | mistyped

pub fn workshop(shape: Shape, seed: u64) -> (Bike, Stock) {
  match shape {
    :branching => branching_workshop(seed)
    :tight => tight_workshop(seed)
    :mistyped => {
      (bike, stock) = tight_workshop(seed)
      with_slips(bike, stock, seed, parts_too: true)
    }
  }
}

// Returns a workshop after a crash, and which of its components are broken. They're in any order,
// so that a guest may come before its host. Some spares come in two versions, on different shelves.
pub fn crash(shape: Shape, seed: u64) -> (Bike, Stock, List<Size>) {
  (bike, stock) = workshop(shape, seed)
  var rng = random.new(seed *% 31 +% 7)
  var spares = stock.parts.map(each => (each.value, shelved(each.shelf)))
  for each in stock.parts + bike.fitted.parts {
    if rng.chance(0.5) {
      spares.push((Part { ..each.value, name: "part {spares.size}" }, shelf(edit rng)))
    }
  }

  var order = List.filled_by(bike.components.size, at => Size(at))
  rng.shuffle(edit order)
  broken = order[..rng.between(2, order.size)].sorted()
  rng.shuffle(edit order)
  adapters = stock.adapters.map(each => (each.value, shelved(each.shelf)))
  (reordered(bike, order), Stock.of(spares, adapters), broken)
}

// Returns a crash with up to three broken components, and a stock that has a few versions of a few
// parts. Versions have the same standards, but their own measures. Some leave one out, and some
// have limits of their own.
pub fn measured_crash(shape: Shape, seed: u64) -> (Bike, Stock, List<Size>) {
  (bike, stock, broken) = crash(shape, seed)
  var rng = random.new(seed *% 37 +% 11), spares = List<(Part, Shelf)>()
  for kind in Set.of(bike.fitted.parts.map(each => each.kind)) {
    originals = (stock.parts + bike.fitted.parts).filter(each => each.kind == kind)
    for _ in 0..2 {
      original = originals[rng.below(originals.size)]
      for _ in 0..rng.between(1, 3) {
        var version = Part { ..original.value, name: "part {spares.size}" }
        for measure in measures {
          version.measures[measure] = Measure.units([0, 0, 1000, 1000, 2000, 3000][rng.below(6)])
        }

        version.measures.retain((_, _) => rng.chance(0.93))
        version.fits = with_own_limits(edit rng, version.fits)
        version.offers = with_own_limits(edit rng, version.offers)
        spares.push((version, shelf(edit rng)))
      }
    }
  }

  // With fewer adapters and fewer marks, more repairs force a change.
  (stocked, marks) = if rng.chance(0.6) { (adapter_count, 3) } else { (2, 2) }
  adapters = stock.adapters[..stocked].map(each => (each.value, shelved(each.shelf)))
  (bike, Stock.of(spares, adapters), copy broken.first_items(marks))
}

fn with_own_limits(edit rng: Rng, mounts: Map<Text, Mount>) -> Map<Text, Mount> {
  Map.of_pairs(mounts.map((point, mount) => {
    (point, if rng.chance(0.3) { Mount { ..mount, limits: limits(edit rng, 0.6) } } else { mount })
  }))
}

fn reordered(bike: Bike, order: [Size]) -> Bike {
  var place = copy order
  for at, was in order { place[was] = at }
  Bike {
    name: bike.name,
    components: order.map(was => bike.components[was]),
    connections: bike.connections.map(each => Connection {
      point: each.point,
      host: place[each.host],
      guest: place[each.guest],
    }),
    limits: bike.limits.map(each => BikeLimit { ..each, component: place[each.component] }),
    fitted: Build { ..bike.fitted, parts: order.map(was => bike.fitted.parts[was]) },
  }
}

// Returns the workshop as a careless typist would enter it. Some adapters, the stock's and the
// rider's, add to a measure in capitals. With `parts_too`, some parts state one that way too.
pub fn with_slips(bike: Bike, stock: Stock, seed: u64, parts_too: Bool) -> (Bike, Stock) {
  var rng = random.new(~seed)
  chance = if parts_too { 0.3 } else { 0.0 }
  fitted = Build {
    parts: bike.fitted.parts.map(each => Frozen.of(with_capitals(edit rng, each, chance))),
    stacks: bike.fitted.stacks.map(stack => stack.map(each => Frozen.of(mistyped(edit rng, each)))),
  }

  spares = stock.parts.map(each => (with_capitals(edit rng, each, chance), shelved(each.shelf)))
  adapters = stock.adapters.map(each => (mistyped(edit rng, each), shelved(each.shelf)))
  (Bike { ..bike, fitted }, Stock.of(spares, adapters))
}

fn mistyped(edit rng: Rng, correct: Adapter) -> Adapter {
  adds = correct.adds.map((measure, amount) => {
    (if rng.chance(0.15) { measure.upper_ascii() } else { measure }, amount)
  })

  Adapter { ..correct, adds: Map.of_pairs(adds) }
}

fn with_capitals(edit rng: Rng, take made: Part, chance: F64) -> Part {
  for measure in measures {
    if rng.chance(chance) { made.measures[measure.upper_ascii()] = 0 }
  }

  made
}

pub fn shelved(found: Shelf?) -> Shelf { found else panic("all that's in stock has a shelf") }

// A frame holds two arms by the same kind of point, and the first arm holds a tip.
fn branching_workshop(seed: u64) -> (Bike, Stock) {
  var rng = random.new(seed)
  kinds = ["frame", "arm", "arm", "tip"]
  connections: List<Connection> = [
    Connection { point: "pivot", host: 0, guest: 1 },
    Connection { point: "pivot", host: 0, guest: 2 },
    Connection { point: "end", host: 1, guest: 3 },
  ]
  bike = Bike {
    name: "Bike {seed}",
    components: ["frame", "left arm", "right arm", "tip"],
    connections,
    limits: limits(edit rng, 0.7).map(limit => BikeLimit { component: rng.below(4), limit }),
    fitted: Build {
      parts: kinds.map(kind => Frozen.of(part(edit rng, "old {kind}", kind, usual: 0.95))),
      stacks: connections.map(
        each => List.filled_by(
          if rng.chance(0.1) { rng.between(1, 2) } else { 0 },
          _ => Frozen.of(adapter(edit rng, rng.below(adapter_count), each.point, usual: 0.7)),
        )
      ),
    },
  }

  spares = List.filled_by(7, n => {
    (part(edit rng, "part {n}", kinds[rng.below(4)], usual: 0.3), shelf(edit rng))
  })

  adapters = List.filled_by(adapter_count, n => {
    point = if rng.chance(0.8) { "pivot" } else { "end" }
    (adapter(edit rng, n, point, usual: 0.1), shelf(edit rng))
  })

  (bike, Stock.of(spares, adapters))
}

// A disc is mounted on both a hub and a fork, as a rotor is, and has tight limits on two measures.
// Most adapters add to those, and the more that one adds, the less it tends to cost.
fn tight_workshop(seed: u64) -> (Bike, Stock) {
  var rng = random.new(seed)
  kinds = ["fork", "hub", "disc"]

  // In half of the workshops, the disc's two connections compete for the same adapters.
  points = ["seat", if rng.chance(0.5) { "seat" } else { "clamp" }]
  connections = List.filled_by(2, host => Connection { point: points[host], host, guest: 2 })
  bike = Bike {
    name: "Bike {seed}",
    components: ["fork", "hub", "disc"],
    connections,
    limits: measures.map(measure => BikeLimit { component: 2, limit: up_to(edit rng, measure) }),
    fitted: Build {
      parts: kinds.map(kind => Frozen.of(tight_part(edit rng, "old {kind}", kind, points, 0.9))),
      stacks: connections.map(each => List.filled_by([0, 0, 1, 2][rng.below(4)], _ => {
        point = if rng.chance(0.1) { "elsewhere" } else { each.point }
        Frozen.of(tight_adapter(edit rng, rng.below(adapter_count), point, usual: 0.7))
      })),
    },
  }

  spares = List.filled_by(5, n => {
    (tight_part(edit rng, "part {n}", kinds[min(n, 2)], points, 0.2), shelf(edit rng))
  })

  adapters = List.filled_by(adapter_count, n => {
    made = tight_adapter(edit rng, n, points[rng.below(2)], usual: 0)
    price = Price.units((6 - made.adds.values().sum().units / 1000 - rng.below(3)) * 100)
    (made, Shelf { ..shelf(edit rng), price })
  })

  (bike, Stock.of(spares, adapters))
}

fn up_to(edit rng: Rng, measure: Str) -> Limit {
  Limit { measure, max: Measure.units(rng.between(1, 3) * 1000) }
}

fn tight_part(edit rng: Rng, name: Str, kind: Str, points: [Str], usual: F64) -> Part {
  var made = Part { name, kind }
  for measure in measures { made.measures[measure] = Measure.units(rng.below(2) * 1000) }
  for point in points {
    edit mounts = if kind == "disc" { made.fits } else { made.offers }
    mounts[point] = Mount {
      standards: [standard(edit rng, usual)],
      limits: measures.filter_map(each => if rng.chance(0.1) {
        up_to(edit rng, each)
      } else {
        none
      }),
    }
  }

  made
}

fn tight_adapter(edit rng: Rng, number: Int, point: Str, usual: F64) -> Adapter {
  Adapter {
    ..adapter(edit rng, number, point, usual),
    stacks_on: List.filled_by(adapter_count, _ => "adapter {rng.below(adapter_count)}"),
    adds: Map.of(measures, measure => (measure, Addition.units([0, 0, 1000, 2000][rng.below(4)]))),
  }
}

// `usual` is the chance of choosing the first standard outright.
fn standard(edit rng: Rng, usual: F64) -> Text {
  standards[if rng.chance(usual) { 0 } else { rng.below(standards.size) }]
}

fn limits(edit rng: Rng, chance: F64) -> List<Limit> {
  if not rng.chance(chance) { return [] }
  min: Measure? = if rng.chance(0.2) { 1 } else { none }
  [Limit { measure: "size", min, max: Measure.units(rng.between(1, 4) * 1000) }]
}

fn mount(edit rng: Rng, usual: F64) -> Mount {
  Mount {
    standards: List.filled_by(if rng.chance(0.1) { 2 } else { 1 }, _ => standard(edit rng, usual)),
    limits: limits(edit rng, 0.15),
  }
}

fn part(edit rng: Rng, name: Str, kind: Str, usual: F64) -> Part {
  var made = Part { name, kind }
  if kind == "frame" { made.offers["pivot"] = mount(edit rng, usual) }
  if kind == "arm" { made.fits["pivot"] = mount(edit rng, usual) }
  if kind == "arm" and rng.chance(0.97) { made.offers["end"] = mount(edit rng, usual) }
  if kind == "tip" or rng.chance(0.02) { made.fits["end"] = mount(edit rng, usual) }
  if rng.chance(0.97) { made.measures["size"] = Measure.units(rng.below(3) * 1000) }
  made
}

fn adapter(edit rng: Rng, number: Int, point: Str, usual: F64) -> Adapter {
  Adapter {
    name: "adapter {number}",
    point,
    fits: standard(edit rng, usual),
    offers: standard(edit rng, usual),
    stacks_on: List.filled_by(rng.below(6), _ => "adapter {rng.below(adapter_count)}"),
    adds: Map.of_pairs([("size", Addition.units(rng.below(3) * 1000))]),
    limits: limits(edit rng, 0.2),
  }
}

fn shelf(edit rng: Rng) -> Shelf {
  Shelf {
    bin: "A{rng.below(3)}",
    price: Price.units(rng.below(4) * 100),
    quantity: [0, 1, 1, 1, 1, 2][rng.below(6)],
  }
}
