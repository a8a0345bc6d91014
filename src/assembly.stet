// Given a part for each component, finds the cheapest adapters that make the bike sound.
//
// Each connection first gets its own cheapest stack. That can leave a fault, as when two want the
// last of an adapter, or together add too much to a measure. More adapters never cure such a fault,
// so a sound build has to go without one that caused it, or add less on one of the connections. The
// search tries each such restriction, and always carries on with the cheapest build that it has.
// Those stacks are as short as they can be, so last it puts back what it can of the rider's.
part proofs/assembly

import ./bike { Bike, Build, Stack }
import ./offer { Cost, Offer }
import ./parts { Adapter, Amount, Part, added_by }
import ./repair
import ./rules { Breach, Fault }
import ./soundness
import ./stacks { Cap }
import ./stock { Stock }

pub type Assembler {
  pub readonly bike: Frozen<Bike>,
  // For each connection, the adapters that are on it now, and then the stock's for its point.
  choices: List<Stack>,
  // Where those came from, for claims to name.
  pub readonly stock: ProofOnly<Stock>,
}
  claim @choices.size == @bike.connections.size
    and every at, choices in @choices { are_choices(choices, @bike.fitted.stacks[at], @stock) }

// The cheapest sound build, and the obstacles that it had to get round.
pub data Assembled { offer: Offer, obstacles: List<Obstacle> }

// Why no adapters will do.
pub data Refusal {
  // The cheapest build of this bike, and what's wrong with it.
  bike: Frozen<Bike>,
  build: Build,
  fault: Fault,
  // The components that had a hand in any fault. Changing another one can't help.
  suspects: Set<Size>,
  obstacles: List<Obstacle>,
}

// A limit that was broken on the way to an answer, with the additions that were blamed for it. The
// answer rests on no other limit, and on no measure's amount but by these.
pub data Obstacle { breach: Breach, added: Amount }

// Says whether this part would break the limit too, with those additions.
pub fn Obstacle.stops(self, part: Part) -> Bool {
  limit = @breach.limit
  alone = part.measures.get(limit.measure) else return true
  not rules.allows(limit, alone) or not rules.allows(limit, alone + @added)
}

// What one connection's stack may not do. `banned` has positions in its list of choices.
data Restrictions { banned: List<Size> = [], caps: List<Cap> = [] }

spec fn Restrictions.is_empty(self) -> Bool { @banned.size == 0 and @caps.size == 0 }

// Both lists have an item for each connection. An adapter's level is its height in its stack, and
// `positions` says for each level where that adapter is in the connection's list of choices.
data Candidate {
  restrictions: List<Restrictions>,
  positions: List<List<Size>>,
  build: Build,
  cost: Cost,
  // How many connections have other adapters than they arrived with.
  disturbed: Int,
}

pub fn Assembler.new(bike: Frozen<Bike>, stock: Stock) -> Assembler {
  claim identical(result.bike, bike) and identical(result.stock, stock)

  var choices = List<Stack>()
  for at, connection in bike.connections {
    invariant choices.size == at

    spares = stock.adapters.filter(adapter => adapter.point == connection.point)
    choices.push(bike.fitted.stacks[at] + spares)
  }

  Assembler { bike, choices, stock: proof_only(stock) }
}

// Fails with a Refusal if there's no sound build with these parts.
pub fn Assembler.assemble(self, parts: [Frozen<Part>]) -> Assembled {
  claim if succeeds {
    identical(result.offer.bike, @bike) and @is_build_of(parts, result.offer.build)
  }

  claim if repair.needs_nothing_else(@bike, parts) {
    succeeds and identical(result.offer.build.stacks, @bike.fitted.stacks)
  }

  var open = Heap<Candidate>(), seen = Set<List<Restrictions>>()
  var first: (Build, Fault)? = none, suspects = Set<Size>(), obstacles = List<Obstacle>()
  open.push(@candidate(parts, List.filled(@choices.size, Restrictions {})), is_better)
  while open.pop(is_better) is some(candidate) {
    invariant if repair.needs_nothing_else(@bike, parts) {
      open.size == 1 and identical(open.items()[0].build.stacks, @bike.fitted.stacks)
    }

    invariant every each in open.items() {
      @is_build_of(parts, each.build) and @are_selections(each.positions)
    }

    offer = Offer.check(@bike, candidate.build) catch fault {
      if first is none { first = (candidate.build, fault) }

      // There's only one way round an unstated measure, so it goes before faults that have several.
      tackled = rules.unstated_addition(@bike, candidate.build) else fault
      suspects.extend(components_in(@bike, tackled))
      if tackled is :beyond_limit(breach) {
        added = blamed_additions(@bike, candidate.build, breach).sum(((_, each)) => each)
        obstacles.push(Obstacle { breach, added })
      }

      for (at, tighter) in @ways_round(candidate, tackled) {
        var restrictions = copy candidate.restrictions
        restrictions[at] = tighter
        if seen.has(restrictions) { continue }
        seen.add(copy restrictions)
        open.push(@candidate(parts, restrictions), is_better)
      }

      continue
    }

    return Assembled { offer: @put_back(parts, offer, candidate.positions), obstacles }
  }

  (build, fault) = first else panic("the first candidate had a fault")
  fail Refusal { bike: @bike, build, fault, suspects, obstacles }
}

pub spec fn Assembler.is_build_of(self, parts: [Frozen<Part>], build: Build) -> Bool {
  identical(build.parts[..], parts)
    and repair.adapters_are_accounted_for(@bike, @stock, build.stacks)
}

spec fn Assembler.are_selections(self, positions: [List<Size>]) -> Bool {
  positions.size == @choices.size
    and every at, each in positions { stacks.is_selection(each, @choices[at].size) }
}

// Puts the rider's adapters back on, for as long as the build stays sound. They're free, so its
// cost stays the same. `positions` says which choice each of the offer's adapters is.
fn Assembler.put_back(
  self,
  parts: [Frozen<Part>],
  take offer: Offer,
  positions: [List<Size>],
) -> Offer {
  proved require identical(offer.bike, @bike) and @is_build_of(parts, offer.build)
  proved require @are_selections(positions)
  claim identical(result.bike, @bike) and @is_build_of(parts, result.build)
  claim if identical((old offer).build.stacks, @bike.fitted.stacks) { identical(result, old offer) }

  if offer.build.stacks == @bike.fitted.stacks { return offer }
  for at, fitted in @bike.fitted.stacks {
    for stack in stacks.refilled(positions[at], fitted.size) {
      var fuller = copy positions
      fuller[at] = stack
      sound = Offer.check(@bike, @build(parts, fuller)) catch _ { continue }
      return @put_back(parts, sound, fuller)
    }
  }

  offer
}

// Of two builds that cost the same, the better one leaves more connections alone.
fn is_better(a: Candidate, b: Candidate) -> Bool { (a.cost, a.disturbed) < (b.cost, b.disturbed) }

fn Assembler.candidate(
  self,
  parts: [Frozen<Part>],
  take restrictions: List<Restrictions>,
) -> Candidate {
  claim @is_build_of(parts, result.build) and @are_selections(result.positions)
  claim if repair.needs_nothing_else(@bike, parts)
      and every each in restrictions { each.is_empty() } {
    identical(result.build.stacks, @bike.fitted.stacks)
  }

  // A connection that nothing joins is left bare, for the rules to report.
  positions = List.filled_by(@choices.size, at => @best_stack(parts, at, restrictions[at]) else [])
  build = @build(parts, positions)
  var disturbed = 0
  for at, stack in build.stacks {
    if stack != @bike.fitted.stacks[at] { disturbed += 1 }
  }

  Candidate { restrictions, positions, build, cost: Cost.of(build), disturbed }
}

fn Assembler.build(self, parts: [Frozen<Part>], positions: [List<Size>]) -> Build {
  proved require @are_selections(positions)
  claim @is_build_of(parts, result)
  claim every at, stack in result.stacks { is_picked(stack, positions[at], @choices[at]) }

  build = Build {
    parts: copy parts,
    stacks: List.filled_by(positions.size, at => positions[at].map(choice => @choices[at][choice])),
  }

  prove every at, stack in build.stacks {
    repair.is_accounted_for(stack, @bike.fitted.stacks[at], @stock)
  } by {
    picks_are_accounted_for(stack, positions[at], @choices[at], @bike.fitted.stacks[at], @stock)
  }

  build
}

// A connection that still works is left as it is, spacers and all.
fn Assembler.best_stack(
  self,
  parts: [Frozen<Part>],
  at: Size,
  restrictions: Restrictions,
) -> List<Size>? {
  claim if result is some(positions) { stacks.is_selection(positions, @choices[at].size) }
  claim if restrictions.is_empty()
      and soundness.matches(@bike.connections[at], parts, @bike.fitted.stacks[at]) {
    result is some(positions)
      and positions.size == @bike.fitted.stacks[at].size
      and every level, choice in positions { choice == level }
  }

  connection = @bike.connections[at]
  fitted = @bike.fitted.stacks[at]
  Restrictions { banned, caps } = restrictions
  is_allowed = banned.all(choice => choice >= fitted.size)
    and caps.all(cap => added_by(fitted, cap.measure) < cap.below)
  if is_allowed and rules.is_joined(connection, parts, fitted) {
    return List.filled_by(fitted.size, level => level)
  }

  host = try parts[connection.host].offers.get(connection.point)
  guest = try parts[connection.guest].fits.get(connection.point)

  // The rider may have fitted an adapter that's meant for another point.
  choices = @choices[at]
  stacks.cheapest(
    host,
    guest,
    choices,
    caps,
    choice => not banned.has(choice) and choices[choice].point == connection.point,
  )
}

// Returns a connection and its new restrictions, for each way to avoid the fault. Every sound build
// meets one of them, and there are none if the parts themselves cause the fault.
//
// Each way multiplies the work, so only as many adapters are blamed as it takes to cause the fault.
fn Assembler.ways_round(self, candidate: Candidate, fault: Fault) -> List<(Size, Restrictions)> {
  match fault {
    :unmounted(_, _) | :mismatch(_) => []
    :too_few(name) => ways_to_take_fewer(candidate, name)
    :unstated(at, _, _) => [(at, @without_unstated(candidate, at))]
    :beyond_limit(breach) => {
      ways = ways_to_add_less(@bike, candidate, breach)
      :adapter(at, level) = breach.stated_by else return ways
      ways + [(at, candidate.without(at, level))]
    }
  }
}

// Returns the connection's restrictions, with a ban on every adapter that adds to a measure that
// its guest doesn't state. They all go at once, since a slip may be copied all through a stock.
fn Assembler.without_unstated(self, candidate: Candidate, at: Size) -> Restrictions {
  guest = candidate.build.parts[@bike.connections[at].guest]
  var unusable = List<Size>()
  for choice, adapter in @choices[at] {
    if rules.unstated_measure(adapter, guest) is not none { unusable.push(choice) }
  }

  candidate.restrictions[at].with_bans(unusable)
}

// If a bin holds n, then one of any n + 1 uses has to go.
fn ways_to_take_fewer(candidate: Candidate, name: Str) -> List<(Size, Restrictions)> {
  var ways = List<(Size, Restrictions)>()
  for at, stack in candidate.build.stacks {
    for level, adapter in stack {
      if adapter.name == name and adapter.shelf is some(shelf) and ways.size <= shelf.quantity {
        ways.push((at, candidate.without(at, level)))
      }
    }
  }

  ways
}

// One of the stacks that are to blame has to add less.
fn ways_to_add_less(
  bike: Bike,
  candidate: Candidate,
  breach: Breach,
) -> List<(Size, Restrictions)> {
  blamed_additions(bike, candidate.build, breach).map(((at, added)) => {
    (at, candidate.restrictions[at].with_cap(Cap { measure: breach.limit.measure, below: added }))
  })
}

// Takes the stacks that add most, until they break the limit. Returns each one's connection, and
// what it adds.
fn blamed_additions(bike: Bike, build: Build, breach: Breach) -> List<(Size, Amount)> {
  measure = breach.limit.measure
  var amount: Amount = build.parts[breach.component].measures.get(measure) else return []
  var additions = List<(Size, Amount)>(), blamed = List<(Size, Amount)>()
  for at, connection in bike.connections {
    if connection.guest == breach.component {
      additions.push((at, added_by(build.stacks[at], measure)))
    }
  }

  for (at, added) in additions.sorted_by(((_, each)) => -each) {
    if not rules.allows(breach.limit, amount) { break }
    blamed.push((at, added))
    amount += added
  }

  blamed
}

// Returns the connection's restrictions, with a ban on the adapter that's now at this level.
fn Candidate.without(self, at: Size, level: Size) -> Restrictions {
  @restrictions[at].with_bans([@positions[at][level]])
}

// Both lists are kept sorted, so that restrictions that were added in another order are seen again.
fn Restrictions.with_bans(self, choices: [Size]) -> Restrictions {
  Restrictions { ..self, banned: (@banned + choices).sorted() }
}

fn Restrictions.with_cap(self, cap: Cap) -> Restrictions {
  caps = @caps.filter(looser => looser.measure != cap.measure) + [cap]
  Restrictions { ..self, caps: caps.sorted_by(each => each.measure[..]) }
}

fn components_in(bike: Bike, fault: Fault) -> List<Size> {
  match fault {
    :unmounted(component, _) => [component]
    :mismatch(at) => [bike.connections[at].host, bike.connections[at].guest]
    :beyond_limit(breach) => match breach.stated_by {
      :part(owner) => [breach.component, owner]
      :bike | :adapter(_, _) => [breach.component]
    }
    :too_few(_) => []
    :unstated(at, _, _) => [bike.connections[at].guest]
  }
}
