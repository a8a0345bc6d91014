// Given a part for each component, finds the cheapest adapters that make the bike sound.
//
// Each connection first gets its own cheapest stack. Those can clash, as when two want the last of
// an adapter, or together add too much to a measure. More adapters never cure such a fault, so a
// sound build has to go without one of those that caused it. The search bans each of them in turn,
// and always carries on with the cheapest build that it has.
import ./bike { Bike, Build, Stack }
import ./offer { Cost, Offer }
import ./parts { Part }
import ./rules { Breach, Fault }
import ./stacks
import ./stock { Stock }

pub type Assembler {
  pub readonly bike: Frozen<Bike>,
  // For each connection, the adapters that are on it now, and then the stock's for its point.
  choices: List<Stack>,
}

// Why no adapters will do.
pub data Refusal {
  // The cheapest build, and what's wrong with it.
  build: Build,
  fault: Fault,
  // The components that had a hand in any fault. Changing another one can't help.
  suspects: Set<Size>,
}

// One adapter on one connection, as positions in `Assembler.choices`.
type Use = (Size, Size)

// `levels` has the same shape as the build's stacks, and says which choice each adapter is.
data Candidate { banned: List<Use>, levels: List<List<Size>>, build: Build, cost: Cost }

pub fn Assembler.new(bike: Frozen<Bike>, stock: Stock) -> Assembler {
  var choices = List<Stack>()
  for at, connection in bike.connections {
    spares = stock.adapters.filter(adapter => adapter.point == connection.point)
    choices.push(bike.fitted.stacks[at] + spares)
  }

  Assembler { bike, choices }
}

// Fails with a Refusal if there's no sound build with these parts.
pub fn Assembler.assemble(self, parts: [Frozen<Part>]) -> Offer {
  var open = Heap<Candidate>(), seen = Set<List<Use>>()
  var first: (Build, Fault)? = none, suspects = Set<Size>()
  open.push(@candidate(parts, []), is_cheaper)
  while open.pop(is_cheaper) is some(candidate) {
    return Offer.check(@bike, candidate.build) catch fault {
      if first is none { first = (candidate.build, fault) }
      suspects.extend(components_in(@bike, fault))
      for culprit in culprits(@bike, candidate, fault) {
        banned = (copy candidate.banned + [culprit]).sorted()
        if seen.has(banned) { continue }
        seen.add(banned)
        open.push(@candidate(parts, banned), is_cheaper)
      }

      continue
    }
  }

  (build, fault) = first else panic("the first candidate had a fault")
  fail Refusal { build, fault, suspects }
}

fn is_cheaper(a: Candidate, b: Candidate) -> Bool { a.cost < b.cost }

fn Assembler.candidate(self, parts: [Frozen<Part>], banned: [Use]) -> Candidate {
  // A connection that nothing joins is left bare, for the rules to report.
  levels = List.filled_by(@choices.size, at => @best_stack(parts, at, banned) else [])
  build = Build {
    parts: copy parts,
    stacks: List.filled_by(levels.size, at => levels[at].map(choice => @choices[at][choice])),
  }

  Candidate { banned: copy banned, levels, build, cost: Cost.of(build) }
}

// A connection that still works is left as it is, spacers and all.
fn Assembler.best_stack(self, parts: [Frozen<Part>], at: Size, banned: [Use]) -> List<Size>? {
  connection = @bike.connections[at]
  fitted = @bike.fitted.stacks[at]
  is_intact = not banned.any(((on, choice)) => on == at and choice < fitted.size)
  if is_intact and rules.is_joined(connection, parts, fitted) {
    return List.filled_by(fitted.size, level => level)
  }

  host = try parts[connection.host].offers.get(connection.point)
  guest = try parts[connection.guest].fits.get(connection.point)
  stacks.cheapest(host, guest, @choices[at], choice => not banned.has((at, choice)))
}

// Returns the adapters that together cause the fault. There are none if the parts cause it.
fn culprits(bike: Bike, candidate: Candidate, fault: Fault) -> List<Use> {
  var found = List<Use>()
  for at, stack in candidate.build.stacks {
    for level, adapter in stack {
      is_culprit = match fault {
        :unmounted(_, _) | :mismatch(_) => false
        :too_few(name) => adapter.name == name and adapter.shelf is not none
        :beyond_limit(breach) => breach.stated_by == :adapter(at, level)
          or (bike.connections[at].guest == breach.component
            and adapter.addition(breach.limit.measure) > 0
            and is_met_without_adapters(candidate.build, breach))
      }

      if is_culprit { found.push((at, candidate.levels[at][level])) }
    }
  }

  found
}

fn is_met_without_adapters(build: Build, breach: Breach) -> Bool {
  alone = build.parts[breach.component].measures.get(breach.limit.measure) else return false
  rules.allows(breach.limit, alone)
}

fn components_in(bike: Bike, fault: Fault) -> List<Size> {
  match fault {
    :unmounted(component, _) => [component]
    :mismatch(at) => [bike.connections[at].host, bike.connections[at].guest]
    :beyond_limit(breach) => match breach.stated_by {
      :part(owner) => [breach.component, owner]
      :bike | :adapter(_, _) => [breach.component]
    }
    :too_few(_) => []
  }
}
