// What SPEC.md asks of a combination, in terms for claims. None of this runs. It shares no
// function with src/rules.stet, so that one slip can't change both.
import ./bike { Bike, BikeLimit, Build, Connection, Stack }
import ./parts { Adapter, Limit, Part, Shelf }

pub spec fn is_sound(bike: Bike, build: Build) -> Bool {
  build.parts.size == bike.components.size
    and build.stacks.size == bike.connections.size
    and parts_are_mounted(bike, build)
    and connections_match(bike, build)
    and limits_hold(bike, build)
    and is_in_stock(build)
    and additions_are_stated(bike, build)
}

pub spec fn parts_are_mounted(bike: Bike, build: Build) -> Bool {
  every component, part in build.parts {
    every point, _ in part.fits {
      any connection in bike.connections {
        connection.guest == component and connection.point == point
      }
    }
  }
}

pub spec fn connections_match(bike: Bike, build: Build) -> Bool {
  every at, connection in bike.connections { matches(connection, build.parts, build.stacks[at]) }
}

pub spec fn matches(
  connection: Connection,
  parts: [Frozen<Part>],
  stack: [Frozen<Adapter>],
) -> Bool {
  host = parts[connection.host].offers.get(connection.point) else return false
  guest = parts[connection.guest].fits.get(connection.point) else return false
  if stack.size == 0 {
    return any standard in host.standards { guest.standards.has(standard) }
  }

  host.standards.has(stack[0].fits)
    and guest.standards.has(stack[stack.size - 1].offers)
    and every adapter in stack { adapter.point == connection.point }
    and every level in 1..stack.size { stack[level].fits == stack[level - 1].offers }
    and every level in 1..stack.size { stack[level].stacks_on.has(stack[level - 1].name) }
}

pub spec fn limits_hold(bike: Bike, build: Build) -> Bool {
  every stated in bike.limits { holds(bike, build, stated.component, stated.limit) }
    and every at in 0..bike.connections.size { limits_hold_across(bike, build, at) }
}

pub spec fn limits_hold_across(bike: Bike, build: Build, at: Int) -> Bool {
  Connection { point, host, guest } = bike.connections[at]
  (build.parts[host].offers.get(point) is not some(offered)
      or all_hold(bike, build, guest, offered.limits))
    and (build.parts[guest].fits.get(point) is not some(fitting)
      or all_hold(bike, build, host, fitting.limits))
    and every adapter in build.stacks[at] { all_hold(bike, build, guest, adapter.limits) }
}

pub spec fn all_hold(bike: Bike, build: Build, component: Int, limits: [Limit]) -> Bool {
  every limit in limits { holds(bike, build, component, limit) }
}

pub spec fn holds(bike: Bike, build: Build, component: Int, limit: Limit) -> Bool {
  alone = build.parts[component].measures.get(limit.measure) else return false
  with_adapters = alone.units + added_under(bike, build, component, limit.measure)
  is_within(limit, alone.units) and is_within(limit, with_adapters)
}

// The limit is on this component, and the part by itself isn't shown to be within it.
pub spec fn breaks_alone(part: Part, component: Int, stated: BikeLimit) -> Bool {
  stated.component == component
    and (part.measures.get(stated.limit.measure) is not some(alone)
      or not is_within(stated.limit, alone.units))
}

// Amounts here are in thousandths.
pub spec fn is_within(limit: Limit, amount: Int) -> Bool {
  (limit.min is not some(low) or low.units <= amount)
    and (limit.max is not some(high) or amount <= high.units)
}

// What the adapters that carry a component add to one of its measures.
pub spec fn added_under(bike: Bike, build: Build, component: Int, measure: Str) -> Int {
  range_list(0, bike.connections.size).sum(at => if bike.connections[at].guest == component {
    added_by_stack(build.stacks[at], measure)
  } else {
    0
  })
}

pub spec fn added_by_stack(stack: [Frozen<Adapter>], measure: Str) -> Int {
  stack.sum(adapter => if adapter.adds.get(measure) is some(amount) { amount.units } else { 0 })
}

// Each part states every measure that an adapter under it adds to, so no addition goes uncounted.
pub spec fn additions_are_stated(bike: Bike, build: Build) -> Bool {
  every at, connection in bike.connections {
    every adapter in build.stacks[at] {
      every measure, _ in adapter.adds { build.parts[connection.guest].measures.has(measure) }
    }
  }
}

pub spec fn is_in_stock(build: Build) -> Bool {
  every part in build.parts {
    if part.shelf is some(shelf) { times_taken(build, part.name) <= shelf.quantity }
  }
    and every stack in build.stacks {
      every adapter in stack {
        if adapter.shelf is some(shelf) { times_taken(build, adapter.name) <= shelf.quantity }
      }
    }
}

pub spec fn times_taken(build: Build, name: Str) -> Int {
  build.parts.count(part => part.shelf is not none and part.name == name)
    + adapters_taken(build.stacks, name)
}

pub spec fn adapters_taken(stacks: [Stack], name: Str) -> Int {
  stacks.sum(stack => stack.count(adapter => adapter.shelf is not none and adapter.name == name))
}

// Says whether the build takes something of this name from this shelf.
pub spec fn takes(build: Build, name: Str, shelf: Shelf) -> Bool {
  any part in build.parts { part.name == name and part.shelf == shelf }
    or takes_adapter(build.stacks, name, shelf)
}

pub spec fn takes_adapter(stacks: [Stack], name: Str, shelf: Shelf) -> Bool {
  any stack in stacks {
    any adapter in stack { adapter.name == name and adapter.shelf == shelf }
  }
}

// What everything that's taken from stock costs, in cents.
pub spec fn price(build: Build) -> Int {
  build.parts.sum(part => cents(part.shelf)) + adapters_price(build.stacks)
}

pub spec fn adapters_price(stacks: [Stack]) -> Int {
  stacks.sum(stack => stack.sum(adapter => cents(adapter.shelf)))
}

pub spec fn cents(shelf: Shelf?) -> Int {
  if shelf is some(found) { found.price.units } else { 0 }
}
