// Puts offers and faults in a mechanic's words.
import ./bike { Bike, Build, Connection, Stack }
import ./offer { Offer }
import ./parts { Amount, Limit, Mount, Part, Shelf }
import ./rules { Breach, Fault }
import ./search { RuledOut }

// One connection, from the host through any adapters to the guest.
pub data Chain { point: Text, host: Piece, links: List<Link> }

// A piece, and the standard by which it's joined to the one before it.
pub data Link { standard: Text, piece: Piece }
pub data Piece { name: Text, is_from_stock: Bool }

// Returns each connection that has a new part or different adapters. The rest stay as they are.
pub fn chains(offer: Offer) -> List<Chain> {
  claim every at in 0..offer.bike.connections.size {
    if is_touched(offer, at) {
      any each in result { each.shows(offer, at) }
    }
  }

  claim every each in result {
    any at in 0..offer.bike.connections.size { is_touched(offer, at) and each.shows(offer, at) }
  }

  var found = List<Chain>()
  for at, connection in offer.bike.connections {
    invariant every done in 0..at {
      if is_touched(offer, done) {
        any each in found { each.shows(offer, done) }
      }
    }

    invariant every each in found {
      any done in 0..at { is_touched(offer, done) and each.shows(offer, done) }
    }

    host = component_piece(offer, connection.host)
    guest = component_piece(offer, connection.guest)
    stack = offer.build.stacks[at]
    if not host.is_from_stock
        and not guest.is_from_stock
        and stack == offer.bike.fitted.stacks[at] {
      continue
    }

    var links = stack.map(adapter => Link {
      standard: adapter.fits,
      piece: Piece { name: adapter.name, is_from_stock: adapter.shelf is not none },
    })

    links.push(Link { standard: guest_standard(offer, at), piece: guest })
    prove Chain { point: connection.point, host, links }.shows(offer, at)
    found.push(Chain { point: connection.point, host, links })
  }

  found
}

spec fn is_touched(offer: Offer, at: Int) -> Bool {
  connection = offer.bike.connections[at]
  offer.build.parts[connection.host].shelf is not none
    or offer.build.parts[connection.guest].shelf is not none
    or offer.build.stacks[at] != offer.bike.fitted.stacks[at]
}

// The chain has the connection's pieces in order, and each link has a standard that both sides
// have.
spec fn Chain.shows(self, offer: Offer, at: Int) -> Bool {
  Connection { point, host, guest } = offer.bike.connections[at]
  stack = offer.build.stacks[at]
  offered = offer.build.parts[host].offers.get(point) else return false
  fitting = offer.build.parts[guest].fits.get(point) else return false
  @point == point
    and @links.size == stack.size + 1
    and @host.stands_for(offer.bike.components[host], offer.build.parts[host].shelf)
    and @links[stack.size].piece.stands_for(
      offer.bike.components[guest],
      offer.build.parts[guest].shelf,
    )
    and any standard in offered.standards { standard == @links[0].standard }
    and any standard in fitting.standards { standard == @links[stack.size].standard }
    and every level, adapter in stack {
      @links[level].piece.stands_for(adapter.name, adapter.shelf)
        and @links[level].standard == adapter.fits
        and @links[level + 1].standard == adapter.offers
    }
}

spec fn Piece.stands_for(self, name: Str, shelf: Shelf?) -> Bool {
  @name == name and @is_from_stock == (shelf is not none)
}

fn component_piece(offer: Offer, component: Size) -> Piece {
  Piece {
    name: offer.bike.components[component],
    is_from_stock: offer.build.parts[component].shelf is not none,
  }
}

fn guest_standard(offer: Offer, at: Size) -> Text {
  if offer.build.stacks[at].last() is some(top) { return top.offers }
  connection = offer.bike.connections[at]
  host = offer.build.parts[connection.host].offers[connection.point]
  guest = offer.build.parts[connection.guest].fits[connection.point]
  rules.shared_standard(host, guest) else panic("an offer's connections match")
}

// Names the bike and these components.
pub fn title(bike: Bike, components: [Size]) -> Text {
  "{bike.name}: {components.map(component => bike.components[component]).join(", ")}"
}

// Names the spare that one of the bike's components gets.
pub fn spare_for(bike: Bike, parts: [Frozen<Part>], component: Size) -> Text {
  "{parts[component].name} for the {bike.components[component]}"
}

// Returns a sentence for each broken component. If there's just one, it needn't be named.
pub fn fitting(offer: Offer, broken: [Size]) -> List<Text> {
  broken.map(component => {
    place = if broken.size == 1 { "" } else { " as the {offer.bike.components[component]}" }
    "Fit {offer.build.parts[component].name}{place}."
  })
}

// Returns a sentence for each thing to do besides fitting the replacements.
pub fn other_work(offer: Offer, broken: [Size]) -> List<Text> {
  var work = List<Text>()
  for component, part in offer.build.parts {
    if not broken.has(component) and part.shelf is not none {
      work.push("Change the {offer.bike.components[component]} to {part.name}.")
    }
  }

  for at, stack in offer.build.stacks {
    var unused = copy offer.bike.fitted.stacks[at], added = List<Text>()
    for adapter in stack {
      match unused.find(adapter) {
        some(level) => _ = unused.remove(level)
        none => added.push("Add {adapter.name}.")
      }
    }

    work += unused.map(adapter => "Take off {adapter.name}.")
    if not keeps_order(offer.bike.fitted.stacks[at], stack) {
      work.push("Change the order of the adapters at the {offer.bike.connections[at].point}.")
    }

    work += added
  }

  work
}

// Says whether those of the rider's adapters that stay are in the order that they arrived in.
fn keeps_order(fitted: Stack, stack: Stack) -> Bool {
  kept = stack.filter(adapter => adapter.shelf is none)
  var found = 0
  for adapter in fitted {
    if found < kept.size and kept[found] == adapter { found += 1 }
  }

  found == kept.size
}

// Says why a spare can't be used as this component.
pub fn reason(spare: RuledOut, bike: Bike, component: Size) -> Text {
  claim (result == "Sold out.") == (spare.reason is :sold_out)
  claim if spare.reason is :beyond_bike_limit(limit) {
    result == beyond_bike_limit(bike, component, spare.part, limit)
  }

  match spare.reason {
    :sold_out => "Sold out."
    :all_kept => not_enough(spare.part.name)
    :beyond_bike_limit(limit) => beyond_bike_limit(bike, component, spare.part, limit)
    :faulty(refusal) => fault(refusal.bike, refusal.build, refusal.fault)
    :nothing_completes => "Nothing in stock completes the repair with it."
  }
}

fn beyond_bike_limit(bike: Bike, component: Size, spare: Part, limit: Limit) -> Text {
  limit_sentence(bike.components[component], spare, added: 0, limit, source: "the bike")
}

fn not_enough(name: Str) -> Text { "Not enough in stock: {name}." }

pub fn fault(bike: Bike, build: Build, found: Fault) -> Text {
  match found {
    :unmounted(component, point) =>
      "The {bike.components[component]} has nothing to mount on at its {point}."
    :mismatch(at) => mismatch(bike, build, at)
    :beyond_limit(breach) => beyond_limit(bike, build, breach)
    :too_few(name) => not_enough(name)
    :unstated(at, level, measure) =>
      "The {bike.components[bike.connections[at].guest]}'s {measure} isn't stated,"
        + " and {build.stacks[at][level].name} adds to it."
  }
}

fn mismatch(bike: Bike, build: Build, at: Size) -> Text {
  connection = bike.connections[at]
  host = standards(build.parts[connection.host].offers.get(connection.point))
  guest = standards(build.parts[connection.guest].fits.get(connection.point))
  ends = "the {bike.components[connection.host]} has {host}"
    + " and the {bike.components[connection.guest]} has {guest}"
  adapters = if build.stacks[at].is_empty() { "" } else { ", and the adapters don't join them" }
  "At the {connection.point}, {ends}{adapters}."
}

fn standards(mount: Mount?) -> Text {
  if mount is some(found) { found.standards.join(" or ") } else { "none" }
}

fn beyond_limit(bike: Bike, build: Build, breach: Breach) -> Text {
  Breach { component, limit, stated_by } = breach
  source = match stated_by {
    :bike => "the bike"
    :part(owner) => "the {bike.components[owner]}"
    :adapter(at, level) => "{build.stacks[at][level].name}"
  }

  added = rules.added(bike, build, component, limit.measure)
  limit_sentence(bike.components[component], build.parts[component], added, limit, source)
}

// `added` is what the adapters under the part add to the limit's measure.
fn limit_sentence(component: Str, part: Part, added: Amount, limit: Limit, source: Str) -> Text {
  value = match part.measures.get(limit.measure) {
    none => "isn't stated"
    some(alone) if rules.allows(limit, alone) => "is {number(alone + added)} with adapters"
    some(alone) => "is {number(alone)}"
  }

  "The {component}'s {limit.measure} {value}, and {source} allows {range(limit)}."
}

fn range(limit: Limit) -> Text {
  match (limit.min, limit.max) {
    (some(low), some(high)) => "{number(low)} to {number(high)}"
    (some(low), none) => "no less than {number(low)}"
    (none, some(high)) => "up to {number(high)}"
    (none, none) => panic("a limit has a min or a max")
  }
}

fn number(amount: Amount) -> Text { amount.text().without_trailing_zeros() }
