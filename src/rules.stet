// Judges one way of putting a bike together. The search proposes, and this module decides.
import ./bike { Bike, Build, Connection, Stack }
import ./parts { Adapter, Amount, Limit, Mount, Part, Shelf, added_by }
import ./soundness

pub type Fault =
  | unmounted(component: Size, point: Text)
  | mismatch(connection: Size)
  | beyond_limit(Breach)
  | too_few(name: Text)
  | unstated(connection: Size, level: Size, measure: Text)

// A limit that a component's part doesn't meet.
pub data Breach { component: Size, limit: Limit, stated_by: Source }

pub type Source = bike | part(component: Size) | adapter(connection: Size, level: Size)

// One item to take from a bin.
pub data Pick { name: Text, shelf: Shelf }

// Returns the first thing that's wrong with the build, or none if it's sound.
pub fn first_fault(bike: Bike, build: Build) -> Fault? {
  require bike.has_shape_of(build)
  claim (result is none) == soundness.is_sound(bike, build)

  unmounted_part(bike, build)
    else mismatch(bike, build)
    else breach(bike, build)
    else shortage(build)
    else unstated_addition(bike, build)
}

fn unmounted_part(bike: Bike, build: Build) -> Fault? {
  claim (result is none) == soundness.parts_are_mounted(bike, build)

  for component, part in build.parts {
    for point, _ in part.fits {
      if not bike.connections.any(each => each.guest == component and each.point == point) {
        return :unmounted(component, point)
      }
    }
  }

  none
}

fn mismatch(bike: Bike, build: Build) -> Fault? {
  require bike.has_shape_of(build)
  claim (result is none) == soundness.connections_match(bike, build)

  for at, connection in bike.connections {
    if not is_joined(connection, build.parts, build.stacks[at]) { return :mismatch(at) }
  }

  none
}

// Says whether this stack, which may be empty, joins the two parts of a connection.
pub fn is_joined(connection: Connection, parts: [Frozen<Part>], stack: [Frozen<Adapter>]) -> Bool {
  claim result == soundness.matches(connection, parts, stack)

  host = parts[connection.host].offers.get(connection.point) else return false
  guest = parts[connection.guest].fits.get(connection.point) else return false
  if stack.is_empty() { return shared_standard(host, guest) is not none }

  for level in 1..stack.size {
    if not may_stack(stack[level], stack[level - 1]) { return false }
  }

  stack.all(adapter => adapter.point == connection.point)
    and host.standards.has(stack[0].fits)
    and guest.standards.has(stack[stack.size - 1].offers)
}

pub fn shared_standard(host: Mount, guest: Mount) -> Str? {
  try host.standards.first_where(standard => guest.standards.has(standard))
}

pub fn may_stack(upper: Adapter, lower: Adapter) -> Bool {
  upper.fits == lower.offers and upper.stacks_on.has(lower.name)
}

fn breach(bike: Bike, build: Build) -> Fault? {
  require bike.has_shape_of(build)
  claim (result is none) == soundness.limits_hold(bike, build)

  for stated in bike.limits {
    if not meets(bike, build, stated.component, stated.limit) {
      return :beyond_limit(Breach {
        component: stated.component,
        limit: stated.limit,
        stated_by: :bike,
      })
    }
  }

  for at in 0..bike.connections.size {
    if breach_across(bike, build, at) is some(found) { return :beyond_limit(found) }
  }

  none
}

// Checks the limits that the parts and adapters of one connection put on each other.
fn breach_across(bike: Bike, build: Build, at: Size) -> Breach? {
  require bike.has_shape_of(build)
  claim (result is none) == soundness.limits_hold_across(bike, build, at)

  Connection { point, host, guest } = bike.connections[at]
  if build.parts[host].offers.get(point) is some(mount)
      and first_unmet(bike, build, guest, mount.limits) is some(limit) {
    return Breach { component: guest, limit, stated_by: :part(host) }
  }

  if build.parts[guest].fits.get(point) is some(mount)
      and first_unmet(bike, build, host, mount.limits) is some(limit) {
    return Breach { component: host, limit, stated_by: :part(guest) }
  }

  for level, adapter in build.stacks[at] {
    if first_unmet(bike, build, guest, adapter.limits) is some(limit) {
      return Breach { component: guest, limit, stated_by: :adapter(at, level) }
    }
  }

  none
}

fn first_unmet(bike: Bike, build: Build, component: Size, limits: [Limit]) -> Limit? {
  require bike.has_shape_of(build)
  claim (result is none) == soundness.all_hold(bike, build, component, limits)

  try limits.first_where(limit => not meets(bike, build, component, limit))
}

// A limit has to hold for the part alone, and again with what its adapters add. A part that doesn't
// state the measure can't be shown to meet it.
fn meets(bike: Bike, build: Build, component: Size, limit: Limit) -> Bool {
  require bike.has_shape_of(build)
  claim result == soundness.holds(bike, build, component, limit)

  alone = build.parts[component].measures.get(limit.measure) else return false
  allows(limit, alone) and allows(limit, alone + added(bike, build, component, limit.measure))
}

// Returns the first of the bike's limits on this component that the part fails without adapters.
pub fn first_broken_alone(bike: Bike, component: Size, part: Part) -> Limit? {
  broken = try bike.limits.first_where(
    stated => stated.component == component and not meets_alone(part, stated.limit)
  )
  broken.limit
}

fn meets_alone(part: Part, limit: Limit) -> Bool {
  part.measures.get(limit.measure) is some(amount) and allows(limit, amount)
}

pub fn allows(limit: Limit, amount: Amount) -> Bool {
  if limit.min is some(low) and amount < low { return false }
  if limit.max is some(high) and amount > high { return false }
  true
}

// Returns what the adapters that carry a component add to one of its measures.
pub fn added(bike: Bike, build: Build, component: Size, measure: Str) -> Amount {
  require bike.has_shape_of(build)
  claim result.units == soundness.added_under(bike, build, component, measure)

  var total: Amount = 0
  for at, connection in bike.connections {
    if connection.guest == component { total += added_by(build.stacks[at], measure) }
  }

  total
}

// Finds an adapter that adds to a measure that the part on it doesn't state. That may be a slip in
// typing, which would leave the addition out of a limit.
pub fn unstated_addition(bike: Bike, build: Build) -> Fault? {
  require bike.has_shape_of(build)
  claim (result is none) == soundness.additions_are_stated(bike, build)

  for at, connection in bike.connections {
    for level, adapter in build.stacks[at] {
      if unstated_measure(adapter, build.parts[connection.guest]) is some(measure) {
        return :unstated(at, level, measure)
      }
    }
  }

  none
}

// Returns the first measure that the adapter adds to and the part doesn't state.
pub fn unstated_measure(adapter: Adapter, part: Part) -> Text? {
  for measure, _ in adapter.adds {
    if not part.measures.has(measure) { return measure }
  }

  none
}

fn shortage(build: Build) -> Fault? {
  claim (result is none) == soundness.is_in_stock(build)

  taken = picks(build)
  prove every part in build.parts {
    if part.shelf is some(shelf) { taken.has(Pick { name: part.name, shelf }) }
  }

  prove every stack in build.stacks {
    every adapter in stack {
      if adapter.shelf is some(shelf) { taken.has(Pick { name: adapter.name, shelf }) }
    }
  }

  short =
    try taken.first_where(pick => taken.count(each => each.name == pick.name) > pick.shelf.quantity)
  :too_few(short.name)
}

// Lists what the build takes from stock. Something that's used twice is listed twice.
pub fn picks(build: Build) -> List<Pick> {
  claim every name: Text {
    result.count(each => each.name == name) == soundness.times_taken(build, name)
  }

  claim every each: Pick {
    result.has(each) == soundness.takes(build, each.name, each.shelf)
  }

  claim result.sum(each => each.shelf.price.units) == soundness.price(build)

  part_picks(build.parts) + adapter_picks(build.stacks)
}

fn part_picks(parts: [Frozen<Part>]) -> List<Pick> {
  claim every name: Text {
    result.count(each => each.name == name)
      == parts.count(part => part.shelf is not none and part.name == name)
  }

  claim every each: Pick {
    result.has(each) == any part in parts { part.name == each.name and part.shelf == each.shelf }
  }

  claim result.sum(each => each.shelf.price.units) == parts.sum(part => soundness.cents(part.shelf))

  parts.filter_map(part => pick(part.name, part.shelf))
}

fn adapter_picks(stacks: [Stack]) -> List<Pick> {
  claim every name: Text {
    result.count(each => each.name == name) == soundness.adapters_taken(stacks, name)
  }

  claim every each: Pick {
    result.has(each) == soundness.takes_adapter(stacks, each.name, each.shelf)
  }

  claim result.sum(each => each.shelf.price.units) == soundness.adapters_price(stacks)

  var found = List<Pick>()
  for stack in stacks { found += stack_picks(stack) }

  found
}

fn stack_picks(stack: Stack) -> List<Pick> {
  claim every name: Text {
    result.count(each => each.name == name)
      == stack.count(adapter => adapter.shelf is not none and adapter.name == name)
  }

  claim every each: Pick {
    result.has(each)
      == any adapter in stack { adapter.name == each.name and adapter.shelf == each.shelf }
  }

  claim result.sum(each => each.shelf.price.units)
    == stack.sum(adapter => soundness.cents(adapter.shelf))

  stack.filter_map(adapter => pick(adapter.name, adapter.shelf))
}

fn pick(name: Str, shelf: Shelf?) -> Pick? { Pick { name, shelf: try shelf } }
