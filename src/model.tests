// A slow model that tries every build of a tiny bike. It's written from SPEC.md and NOTES.md, and
// mustn't call the program's own rules or search.
import ./bike { Bike, Build, Connection, Stack }
import ./parts { Amount, Limit, Money, Part, Shelf }
import ./stock { Stock }

// Returns the bike as its file would have it, if that repeated what the stock says of its adapters.
pub fn in_full(bike: Bike, stock: Stock) -> Bike {
  var stacks = List<Stack>()
  for stack in bike.fitted.stacks {
    stacks.push(stack.map(own => {
      var full = copy own.value
      for listed in stock.adapters.filter(each => each.name == own.name) {
        full.limits += listed.limits
        for measure, amount in listed.adds {
          if full.adds.get(measure) is not some(more) or more < amount {
            full.adds[measure] = amount
          }
        }
      }

      Frozen.of(full)
    }))
  }

  Bike { ..bike, fitted: Build { ..bike.fitted, stacks } }
}

fn is_chain(bike: Bike, parts: [Frozen<Part>], at: Size, stack: Stack) -> Bool {
  connection = bike.connections[at]
  host = parts[connection.host].offers.get(connection.point) else return false
  guest = parts[connection.guest].fits.get(connection.point) else return false
  stated = parts[connection.guest].measures.keys()
  var exposed = copy host.standards
  for level, adapter in stack {
    if adapter.point != connection.point or not exposed.has(adapter.fits) { return false }
    if level > 0 and not adapter.stacks_on.has(stack[level - 1].name) { return false }
    if not adapter.adds.keys().all(measure => stated.has(measure)) { return false }
    exposed = [adapter.offers]
  }

  exposed.any(standard => guest.standards.has(standard))
}

fn holds(bike: Bike, build: Build, component: Size, limit: Limit) -> Bool {
  var amount: Amount = build.parts[component].measures.get(limit.measure) else return false
  var amounts: List<Amount> = [amount]
  for at, connection in bike.connections {
    for adapter in build.stacks[at] {
      if connection.guest == component and adapter.adds.get(limit.measure) is some(more) {
        amount += more
        amounts.push(amount)
      }
    }
  }

  amounts.all(each => (limit.min else each) <= each <= (limit.max else each))
}

pub fn shelves(build: Build) -> List<(Text, Shelf)> {
  var taken = List<(Text, Shelf)>()
  for part in build.parts {
    if part.shelf is some(shelf) { taken.push((part.name, shelf)) }
  }

  for stack in build.stacks {
    for adapter in stack {
      if adapter.shelf is some(shelf) { taken.push((adapter.name, shelf)) }
    }
  }

  taken
}

pub fn is_sound(bike: Bike, build: Build) -> Bool {
  var limits = bike.limits.map(stated => (stated.component, stated.limit))
  var unmounted = build.parts.map(part => part.fits.keys())
  for at, connection in bike.connections {
    if not is_chain(bike, build.parts, at, build.stacks[at]) { return false }
    unmounted[connection.guest].retain(point => point != connection.point)
    on_guest = build.parts[connection.host].offers[connection.point].limits
      + build.stacks[at].flat_map(adapter => adapter.limits)
    on_host = build.parts[connection.guest].fits[connection.point].limits
    limits += on_guest.map(limit => (connection.guest, limit))
    limits += on_host.map(limit => (connection.host, limit))
  }

  var taken = Map<Text, Int>()
  for (name, shelf) in shelves(build) {
    taken.increment(name)
    if taken[name] > shelf.quantity { return false }
  }

  unmounted.all(points => points.is_empty())
    and limits.all(((component, limit)) => holds(bike, build, component, limit))
}

// Lists every stack that starts with `below` and goes on with some of `left`, in any order.
fn stacks_from(below: Stack, left: Stack) -> List<Stack> {
  var stacks: List<Stack> = [below]
  for at, next in left {
    if left[..at].has(next) { continue }
    if below.last() is some(top)
        and not (next.stacks_on.has(top.name) and next.fits == top.offers) {
      continue
    }

    stacks += stacks_from(below + [next], left[..at] + left[at + 1..])
  }

  stacks
}

// Returns the lowest price of a sound build with these parts, and how few items it can take.
fn best_cost(bike: Bike, stock: Stock, parts: [Frozen<Part>]) -> (Money, Int)? {
  var builds: List<Build> = [Build { parts: copy parts, stacks: [] }]
  for at, connection in bike.connections {
    var every_unit = copy bike.fitted.stacks[at]
    for adapter in stock.adapters.filter(each => each.point == connection.point) {
      every_unit.grow_by(adapter.shelf?.quantity else panic("it's in stock"), adapter)
    }

    // Once a stack matches, its order makes no difference to the limits, the stock or the price.
    matching = stacks_from([], every_unit).filter(stack => is_chain(bike, parts, at, stack))
    stacks = Map
      .of(matching, stack => (every_unit.map(unit => stack.count(each => each == unit)), stack))
      .values()
    builds = builds.flat_map(build => stacks.map(stack => Build {
      ..build,
      stacks: build.stacks + [stack],
    }))
  }

  costs = builds.filter(build => is_sound(bike, build)).map(build => {
    taken = shelves(build)
    (taken.sum(((_, shelf)) => shelf.price), Int(taken.size))
  })

  costs.min()
}

// Returns the group of the repair that has these spares for the broken components, and the costs of
// its ways, or none if there's no such repair.
pub fn verdict(
  bike: Bike,
  stock: Stock,
  broken: [Size],
  spares: [Frozen<Part>],
) -> (Text, List<(Money, Int)>)? {
  var parts = copy bike.fitted.parts
  for at, component in broken { parts[component] = spares[at] }
  if best_cost(bike, stock, parts) is some(cost) {
    return (if cost.1 == broken.size { "direct" } else { "with_adapters" }, [cost])
  }

  var costs = List<(Money, Int)>()
  for other, fitted in bike.fitted.parts {
    for second in stock.parts.filter(part => not broken.has(other) and part.kind == fitted.kind) {
      var changed = copy parts
      changed[other] = second
      if best_cost(bike, stock, changed) is some(cost) { costs.push(cost) }
    }
  }

  if costs.is_empty() { none } else { ("forces_change", costs.sorted()) }
}

// Says whether the bike has a sound build with these parts, if nothing is asked of the absent ones,
// or of what they're connected to at those connections.
pub fn has_sound_rest(bike: Bike, stock: Stock, parts: [Frozen<Part>], absent: [Size]) -> Bool {
  var rest = parts.map(part => part.value)
  var connections = List<Connection>(), stacks = List<Stack>()
  for at, connection in bike.connections {
    if absent.has(connection.host) or absent.has(connection.guest) {
      _ = rest[connection.guest].fits.swap_remove(connection.point)
    } else {
      connections.push(connection)
      stacks.push(bike.fitted.stacks[at])
    }
  }

  for Connection { point, guest, .. } in connections {
    if parts[guest].fits.get(point) is some(mount) { rest[guest].fits[point] = mount }
  }

  for component in absent { rest[component] = Part { name: "gap", kind: "gap" } }
  limits = bike.limits.filter(stated => not absent.has(stated.component))
  smaller = Bike { ..bike, connections, limits, fitted: Build { ..bike.fitted, stacks } }
  best_cost(smaller, stock, rest.map(part => Frozen.of(part))) is not none
}

// Says whether the build has the rider's adapters off a connection where they could have stayed.
pub fn disturbs_for_nothing(bike: Bike, build: Build) -> Bool {
  for at, fitted in bike.fitted.stacks {
    var restored = copy build
    restored.stacks[at] = copy fitted
    if restored != build and is_sound(bike, restored) { return true }
  }

  false
}

// Says whether one of the rider's adapters, or a run of them, is off and could go back on.
pub fn takes_off_for_nothing(bike: Bike, build: Build) -> Bool {
  for at, fitted in bike.fitted.stacks {
    stack = build.stacks[at]
    for start in 0..fitted.size {
      for end in start + 1..=fitted.size {
        for place in 0..=stack.size {
          var fuller = copy build
          fuller.stacks[at] = stack[..place] + fitted[start..end] + stack[place..]
          has_enough = fitted.all(
            own => fuller.stacks[at].count(each => each == own) <= fitted.count(each => each == own)
          )
          if has_enough and is_sound(bike, fuller) { return true }
        }
      }
    }
  }

  false
}
