// A bike that is just a fork, a wheel and a rotor, and short ways to write spares for it.
import ./bike { Bike, BikeLimit, Build, Connection }
import ./job { Job }
import ./parts { Adapter, Limit, Measure, Mount, Part, Price, Shelf }
import ./search { Findings }
import ./stock { Stock }

// The components.
pub const the_fork = 0
pub const the_wheel = 1
pub const the_rotor = 2

// The connections.
pub const axle = 0
pub const hub = 1
pub const brake = 2

pub fn mounts(standards: [(Text, Text)]) -> Map<Text, Mount> {
  Map.of(standards, ((point, standard)) => (point, Mount { standards: [standard] }))
}

pub fn fork(axle_size: Str, brake_mount: Str) -> Part {
  Part {
    name: "{axle_size} {brake_mount} fork",
    kind: "fork",
    offers: mounts([("axle", axle_size), ("brake", brake_mount)]),
  }
}

pub fn wheel(axle_size: Str, rotor_mount: Str) -> Part {
  Part {
    name: "{axle_size} {rotor_mount} wheel",
    kind: "wheel",
    fits: mounts([("axle", axle_size)]),
    offers: mounts([("hub", rotor_mount)]),
  }
}

pub fn rotor(diameter: Int, rotor_mount: Str) -> Part {
  Part {
    name: "{diameter} {rotor_mount} rotor",
    kind: "rotor",
    fits: mounts([("hub", rotor_mount), ("brake", "PM{diameter}")]),
    measures: Map.of_pairs([("diameter", Measure.units(diameter * 1000))]),
  }
}

pub fn adapter(point: Str, fits: Str, offers: Str, stacks_on: List<Text> = []) -> Adapter {
  Adapter {
    name: "{fits} to {offers}",
    point,
    fits,
    offers,
    stacks_on: stacks_on.map(name => name),
  }
}

pub fn shelf(price: Price, quantity: Size = 1) -> Shelf { Shelf { bin: "A1", price, quantity } }

pub fn diameter_up_to(max: Measure) -> Limit { Limit { measure: "diameter", max } }

// It has a 160 mm 6-bolt rotor, and is limited to 203 mm.
pub fn front_end() -> Bike {
  Bike {
    name: "Front end",
    components: ["fork", "wheel", "rotor"],
    connections: [
      Connection { point: "axle", host: the_fork, guest: the_wheel },
      Connection { point: "hub", host: the_wheel, guest: the_rotor },
      Connection { point: "brake", host: the_fork, guest: the_rotor },
    ],
    limits: [BikeLimit { component: the_rotor, limit: diameter_up_to(203) }],
    fitted: Build {
      parts: [fork("boost", "PM160"), wheel("boost", "6-bolt"), rotor(160, "6-bolt")].map(
        part => Frozen.of(part)
      ),
      stacks: [[], [], []],
    },
  }
}

// The rotor is held by this many brakes, so a larger one needs as many adapters. The first is on
// the fork, and each of the others is on a bracket of its own.
pub fn with_brakes(count: Size) -> Bike {
  single = front_end()
  var components = single.components, connections = single.connections, fitted = single.fitted
  bracket = Part { name: "PM160 bracket", kind: "bracket", offers: mounts([("brake", "PM160")]) }
  for number in 1..count {
    connections.push(Connection { point: "brake", host: components.size, guest: the_rotor })
    components.push("bracket {number}")
    fitted.parts.push(Frozen.of(bracket))
    fitted.stacks.push([])
  }

  Bike { ..single, components, connections, fitted }
}

pub fn twin_brakes() -> Bike { with_brakes(2) }

// These two change the bike as it arrives, so they can't be given anything from stock.
pub fn with_part(bike: Bike, component: Size, part: Part) -> Bike {
  Bike { ..bike, fitted: refitted(bike.fitted, component, part) }
}

pub fn with_stack(bike: Bike, connection: Size, stack: [Adapter]) -> Bike {
  Bike { ..bike, fitted: restacked(bike.fitted, connection, stack) }
}

pub fn refitted(take build: Build, component: Size, part: Part) -> Build {
  build.parts[component] = Frozen.of(part)
  build
}

pub fn restacked(take build: Build, connection: Size, stack: [Adapter]) -> Build {
  build.stacks[connection] = stack.map(each => Frozen.of(each))
  build
}

// Searches a stock of which nothing is kept for other bikes.
pub fn searched(bike: Bike, stock: Stock, job: Job) -> Findings {
  search.find(Frozen.of(bike), stock, job, loaded: stock)
}
