// What a mechanic should read about a build, worked out from the build alone. Like the model, this
// mustn't call the program's own lists or wording.
import ./bike { Bike, Build, Stack }
import ./model
import ./parts { Limit, Measure, Money, Part, Shelf }
import ./stock { Stock }

pub data Item { bin: Text, count: Int, name: Text, price: Money }

// Returns each different thing that's taken from stock, with the price of all of them.
pub fn items(build: Build) -> List<Item> {
  var found = Map<Text, Item>()
  for (name, shelf) in model.shelves(build) {
    edit item = found.get_or_insert(name, Item { bin: shelf.bin, count: 0, name, price: 0 })
    item.count += 1
    item.price += shelf.price
  }

  found.values()
}

// Returns the same for several builds, by adding up their own counts and prices.
pub fn all_items(builds: [Build]) -> List<Item> {
  var found = Map<Text, Item>()
  for item in builds.flat_map(build => items(build)) {
    edit sum = found.get_or_insert(item.name, Item { ..item, count: 0, price: 0 })
    sum.count += item.count
    sum.price += item.price
  }

  found.values()
}

// Returns the stock as its file would list it, once these builds had been fetched.
pub fn stock_after(stock: Stock, builds: [Build]) -> Stock {
  fetched = all_items(builds)
  Stock.of(
    stock.parts.map(part => (part.value, shelf_after(part.name, part.shelf, fetched))),
    stock.adapters.map(each => (each.value, shelf_after(each.name, each.shelf, fetched))),
  )
}

fn shelf_after(name: Str, shelf: Shelf?, fetched: [Item]) -> Shelf {
  var after = shelf else panic("all that's in stock has a shelf")
  for item in fetched {
    if item.name == name { after.quantity -= item.count }
  }

  after
}

pub fn total(build: Build) -> Money { items(build).sum(item => item.price) }

// Returns a sentence for each limit that the bike puts on this component and the spare by itself
// doesn't meet, in the bike's order.
pub fn broken_limits(bike: Bike, component: Size, spare: Part) -> List<Text> {
  bike.limits.filter(stated => stated.component == component).filter_map(stated => {
    Limit { measure, min, max } = stated.limit
    amount = spare.measures.get(measure)
    if amount is some(it) and (min else it) <= it <= (max else it) { return none }

    value = if amount is some(it) { "is {figure(it)}" } else { "isn't stated" }
    allowed = match (min, max) {
      (some(low), some(high)) => "{figure(low)} to {figure(high)}"
      (some(low), none) => "no less than {figure(low)}"
      (none, high) => "up to {figure(high else panic("a limit has a min or a max"))}"
    }

    "The {bike.components[component]}'s {measure} {value}, and the bike allows {allowed}."
  })
}

fn figure(amount: Measure) -> Text { amount.text().without_trailing_zeros() }

// Returns a sentence for each thing to do, in no particular order.
pub fn work(bike: Bike, build: Build, broken: [Size]) -> List<Text> {
  var sentences = List<Text>()
  for at, part in build.parts {
    if broken == [at] {
      sentences.push("Fit {part.name}.")
    } else if broken.has(at) {
      sentences.push("Fit {part.name} as the {bike.components[at]}.")
    } else if part != bike.fitted.parts[at] {
      sentences.push("Change the {bike.components[at]} to {part.name}.")
    }
  }

  for at, before in bike.fitted.stacks {
    after = build.stacks[at]
    for level, adapter in before {
      is_kept =
        before[..level].count(each => each == adapter) < after.count(each => each == adapter)
      if not is_kept { sentences.push("Take off {adapter.name}.") }
    }

    for adapter in after {
      if not before.has(adapter) { sentences.push("Add {adapter.name}.") }
    }

    if not can_be_left(after.filter(adapter => before.has(adapter)), before) {
      sentences.push("Change the order of the adapters at the {bike.connections[at].point}.")
    }
  }

  sentences
}

// Says whether taking some adapters off this stack can leave just those that are wanted.
fn can_be_left(wanted: Stack, stack: Stack) -> Bool {
  if stack.size <= wanted.size { return stack == wanted }
  for level in 0..stack.size {
    if can_be_left(wanted, stack[..level] + stack[level + 1..]) { return true }
  }

  false
}

// Returns the lines that draw each connection that isn't as it arrived.
pub fn connections(bike: Bike, build: Build) -> List<Text> {
  is_new = List.filled_by(build.parts.size, at => build.parts[at] != bike.fitted.parts[at])
  var lines = List<Text>()
  for at, connection in bike.connections {
    (point, host, guest) = (connection.point, connection.host, connection.guest)
    if not is_new[host] and not is_new[guest] and build.stacks[at] == bike.fitted.stacks[at] {
      continue
    }

    lines.push("At the {point}: {marked(bike.components[host], is_new[host])}")
    var exposed = copy build.parts[host].offers[point].standards
    for adapter in build.stacks[at] {
      lines.push(
        "└─ {adapter.fits} ─ {marked(adapter.name, not bike.fitted.stacks[at].has(adapter))}"
      )
      exposed = [adapter.offers]
    }

    shared = exposed.filter(standard => build.parts[guest].fits[point].standards.has(standard))
    lines.push("└─ {shared[0]} ─ {marked(bike.components[guest], is_new[guest])}")
  }

  lines
}

fn marked(name: Str, is_new: Bool) -> Text {
  if is_new { "new {name}" } else { name }
}
