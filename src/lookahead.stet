// Finds the best spares for the components that are still to be chosen. It only proposes them, and
// src/search.stet judges the whole repair as it would on the last list.
//
// It adds one spare at a time, and assembles the rest of the bike after each. Later spares can't
// cure a fault there, so if there is one, the change is forced at once or the attempt is dropped.
// So is an attempt that couldn't beat the best so far, even with the cheapest of the later spares.
import ./assembly { Refusal }
import ./bike { Bike }
import ./job { Job, swapped }
import ./offer { Cost }
import ./parts { Part, Shelf }
import ./repair
import ./rest { Rest }
import ./search { Group }
import ./stock { Stock }

pub type Lookahead {
  broken: List<Size>,
  pub readonly later: List<Size>,
  // The bike once it has spares for none of the later components, for one, and so on up to all.
  rests: List<Rest>,
  // The spares that are worth trying for each component, from the cheapest.
  spares: List<List<Versions>>,
  // Where those came from, for claims to name.
  pub readonly bike: ProofOnly<Bike>,
  pub readonly stock: ProofOnly<Stock>,
}
  claim @spares.size == @bike.fitted.parts.size and every component, list in @spares {
    every versions in list {
      every spare in versions {
        repair.is_spare_for(spare, @bike.fitted.parts[component], @stock)
      }
    }
  }
  claim every component in @later { @broken.has(component) }

pub spec fn Lookahead.has_spare(self, parts: [Frozen<Part>], component: Int) -> Bool {
  0 <= component < parts.size
    and component < @bike.fitted.parts.size
    and repair.is_spare_for(parts[component], @bike.fitted.parts[component], @stock)
}

spec fn Lookahead.has_spares(self, parts: [Frozen<Part>], done: Int) -> Bool {
  every at, component in @later { at >= done or @has_spare(parts, component) }
}

// Spares that differ only in their names and shelves, so that no rule but the stock's can tell them
// apart. The cheapest comes first, and is the only one worth trying until it runs out.
type Versions = List<Frozen<Part>>

// The earlier group is better, and then the lower cost.
data Rank is Ordered { group: Int, cost: Cost }

data Best { rank: Rank, parts: List<Frozen<Part>> }

pub fn Lookahead.new(bike: Bike, stock: Stock, job: Job) -> Lookahead {
  claim identical(result.bike, bike) and identical(result.stock, stock)
  claim every at: Size {
    result.later.has(at) == (job.broken.has(at) and at > job.current)
  }

  later = job.later()
  var made = Lookahead {
    broken: job.broken,
    later,
    rests: List.filled_by(later.size + 1, done => Rest.new(bike, stock, later[done..])),
    spares: bike.fitted.parts.map(fitted => versions_of(fitted, stock)),
    bike: proof_only(bike),
    stock: proof_only(stock),
  }

  // A cheap spare that can never be used would make every attempt look promising.
  for component in later {
    rest = Rest.new(bike, stock, later.filter(each => each != component) + [job.current])
    made.spares[component] = made.spares[component].filter(versions => {
      cheapest_left(versions, job.parts) is some(spare)
        and made.can_be_sound(rest, swapped(job.parts, component, spare))
    })
  }

  made
}

// Returns the parts with the best repair's spares for the later components, or none if there's no
// repair. A change that the repair forces is left out.
pub fn Lookahead.completed(self, parts: [Frozen<Part>]) -> List<Frozen<Part>>? {
  claim if result is some(whole) {
    whole.size == parts.size and every at, part in whole {
      if @later.has(at) { @has_spare(whole, at) } else { identical(part, parts[at]) }
    }
  }

  var best: Best? = none
  @explore(parts, 0, is_forced: false, edit best)
  found = try best
  List.filled_by(parts.size, at => if @later.has(at) { found.parts[at] } else { parts[at] })
}

// Returns what's wrong with the bike whatever the later components get, if anything is.
pub fn Lookahead.refusal(self, parts: [Frozen<Part>]) -> Refusal? { @rests[0].refusal(parts) }

// `parts` has spares for the first `done` of the later components.
fn Lookahead.explore(self, parts: [Frozen<Part>], done: Size, is_forced: Bool, edit best: Best?) {
  proved require @has_spares(parts, done)
  proved require best is not some(given) or @has_spares(given.parts, @later.size)
  claim best is not some(kept) or @has_spares(kept.parts, @later.size)

  rest = @rests[done].assemble(parts) catch refusal {
    has_unforced = best is some(found) and found.rank.group < Int(Group.forces_change)
    if is_forced or has_unforced { return }
    for changed in @forced_changes(parts, refusal) {
      @explore(changed, done, is_forced: true, edit best)
    }

    return
  }

  var cost = rest.cost()
  for component in @later[done..] {
    cheapest = @spares[component].first() else return
    cost = Cost { price: cost.price + shelf_of(cheapest[0]).price, items: cost.items + 1 }
  }

  group = if is_forced { Group.forces_change } else { search.unforced_group(rest) }
  rank = Rank { group: Int(group), cost }
  if best is some(found) and found.rank <= rank { return }

  next = @later.get(done) else {
    best = Best { rank, parts: copy parts }
    return
  }

  for changed in @changes(parts, next) { @explore(changed, done + 1, is_forced, edit best) }
}

// Says whether the rest has a sound build with these parts, if a change may be forced.
fn Lookahead.can_be_sound(self, rest: Rest, parts: [Frozen<Part>]) -> Bool {
  refusal = rest.refusal(parts) else return true
  @forced_changes(parts, refusal).any(changed => rest.refusal(changed) is none)
}

fn Lookahead.forced_changes(
  self,
  parts: [Frozen<Part>],
  refusal: Refusal,
) -> List<List<Frozen<Part>>> {
  claim every changed in result {
    every at in @broken {
      if at < parts.size { at < changed.size and identical(changed[at], parts[at]) }
    }
  }

  unmarked = refusal.suspects.keys().filter(component => not @broken.has(component))
  unmarked.flat_map(component => @changes(parts, component))
}

// Returns the parts with each spare that's worth trying for this component.
fn Lookahead.changes(self, parts: [Frozen<Part>], component: Size) -> List<List<Frozen<Part>>> {
  claim every changed in result {
    @has_spare(changed, component)
      and changed.size == parts.size
      and every at, part in parts { at == component or identical(changed[at], part) }
  }

  @spares[component].filter_map(
    versions => swapped(parts, component, try cheapest_left(versions, parts))
  )
}

fn versions_of(fitted: Part, stock: Stock) -> List<Versions> {
  claim every versions in result {
    every spare in versions { repair.is_spare_for(spare, fitted, stock) }
  }

  spares = stock.parts.filter(part => part.kind == fitted.kind and shelf_of(part).quantity > 0)
  var found = List<Versions>()
  for spare in spares.sorted_by(part => shelf_of(part).price) {
    match found.find_where(versions => are_alike(versions[0], spare)) {
      some(at) => found[at].push(spare)
      none => found.push([spare])
    }
  }

  found
}

fn are_alike(a: Part, b: Part) -> Bool {
  a.measures == b.measures and a.fits == b.fits and a.offers == b.offers
}

// Returns the cheapest version that these parts haven't taken the last of.
fn cheapest_left(versions: Versions, parts: [Frozen<Part>]) -> Frozen<Part>? {
  try versions.first_where(spare => {
    taken = parts.count(part => part.shelf is not none and part.name == spare.name)
    taken < shelf_of(spare).quantity
  })
}

fn shelf_of(spare: Part) -> read Shelf { spare.shelf else panic("all that's in stock has a shelf") }
