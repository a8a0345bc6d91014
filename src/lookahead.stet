// Finds the best spares for the components that are still to be chosen. It only proposes them, and
// src/search.stet judges the whole repair as it would on the last list.
//
// It adds one spare at a time, and assembles the rest of the bike after each. Later spares can't
// cure a fault there, so if there is one, the change is forced at once or the attempt is dropped.
// So is an attempt that couldn't beat the best so far, even with the cheapest of the later spares.
// src/shortlist.stet says which spares needn't be tried at all.
import ./assembly { Obstacle, Refusal }
import ./bike { Bike }
import ./job { Job, swapped }
import ./offer { Cost }
import ./parts { Part }
import ./repair
import ./rest { Rest }
import ./search { Group }
import ./shortlist { Shortlist, Trials }
import ./stock { Stock }

pub type Lookahead {
  broken: List<Size>,
  pub readonly later: List<Size>,
  // The bike once it has spares for none of the later components, for one, and so on up to all.
  rests: List<Rest>,
  // The spares that are worth trying for each component.
  shortlists: List<Shortlist>,
  // Where those came from, for claims to name.
  pub readonly bike: ProofOnly<Bike>,
  pub readonly stock: ProofOnly<Stock>,
}
  claim @shortlists.size == @bike.fitted.parts.size
    and every component, list in @shortlists { list.is_for(@bike.fitted.parts[component], @stock) }
  claim every component in @later { @broken.has(component) }

pub spec fn Lookahead.is_for(self, bike: Bike, stock: Stock, job: Job) -> Bool {
  identical(@bike, bike)
    and identical(@stock, stock)
    and every at: Size { @later.has(at) == (job.broken.has(at) and at > job.current) }
}

pub spec fn Lookahead.has_spare(self, parts: [Frozen<Part>], component: Int) -> Bool {
  0 <= component < parts.size
    and component < @bike.fitted.parts.size
    and repair.is_spare_for(parts[component], @bike.fitted.parts[component], @stock)
}

spec fn Lookahead.has_spares(self, parts: [Frozen<Part>], done: Int) -> Bool {
  every at, component in @later { at >= done or @has_spare(parts, component) }
}

// The earlier group is better, and then the lower cost.
data Rank is Ordered { group: Int, cost: Cost }

data Best { rank: Rank, parts: List<Frozen<Part>> }

pub fn Lookahead.new(bike: Bike, stock: Stock, job: Job) -> Lookahead {
  claim result.is_for(bike, stock, job)

  later = job.later()
  Lookahead {
    broken: job.broken,
    later,
    rests: List.filled_by(later.size + 1, done => Rest.new(bike, stock, later[done..])),
    shortlists: shortlists_for(bike, stock, job),
    bike: proof_only(bike),
    stock: proof_only(stock),
  }
}

// A cheap spare that can never be used would make every attempt look promising. So each one for a
// later component is first tried alone, without the other components that are still to be chosen.
fn shortlists_for(bike: Bike, stock: Stock, job: Job) -> List<Shortlist> {
  claim result.size == bike.fitted.parts.size
    and every component, list in result { list.is_for(bike.fitted.parts[component], stock) }

  adapters = stock.adapters + bike.fitted.stacks.flat_map(stack => stack)
  added_to = Set.of(adapters.flat_map(adapter => adapter.adds.keys()))
  var shortlists = bike.fitted.parts.map(fitted => Shortlist.new(fitted, stock, added_to))
  for component in job.later() {
    rest = Rest.new(bike, stock, job.later().filter(each => each != component) + [job.current])
    shortlists[component].entries = shortlists[component].entries.filter(twins => {
      spare = twins.cheapest_left(job.parts) else return false
      can_be_sound(rest, swapped(job.parts, component, spare), job.broken, shortlists)
    })
  }

  shortlists
}

// Says whether the rest has a sound build with these parts, as they are or with a second part.
fn can_be_sound(
  rest: Rest,
  parts: [Frozen<Part>],
  broken: [Size],
  shortlists: [Shortlist],
) -> Bool {
  refusal = rest.refusal(parts) else return true
  for component in refusal.suspects {
    if broken.has(component) { continue }

    var trials = Trials.new(shortlists[component], component, rivals: 0)
    for twins in shortlists[component].entries {
      second = trials.worth_trying(twins, parts) else continue
      refused = rest.refusal(swapped(parts, component, second)) else return true
      trials.note(twins, second, refused.obstacles)
    }
  }

  false
}

// Returns the parts with the best repair's spares for the later components, or none if there's no
// repair. A change that the repair forces is left out.
pub fn Lookahead.completed(self, parts: [Frozen<Part>]) -> List<Frozen<Part>>? {
  claim if result is some(whole) {
    whole.size == parts.size and every at, part in whole {
      if @later.has(at) { @has_spare(whole, at) } else { identical(part, parts[at]) }
    }
  }

  var best: Best? = none, obstacles = Set<Obstacle>()
  @explore(parts, 0, is_forced: false, edit best, edit obstacles)
  found = try best
  List.filled_by(parts.size, at => if @later.has(at) { found.parts[at] } else { parts[at] })
}

// Returns what's wrong with the bike whatever the later components get, if anything is.
pub fn Lookahead.refusal(self, parts: [Frozen<Part>]) -> Refusal? { @rests[0].refusal(parts) }

// `parts` has spares for the first `done` of the later components.
fn Lookahead.explore(
  self,
  parts: [Frozen<Part>],
  done: Size,
  is_forced: Bool,
  edit best: Best?,
  edit obstacles: Set<Obstacle>,
) {
  proved require @has_spares(parts, done)
  proved require best is not some(given) or @has_spares(given.parts, @later.size)
  claim best is not some(kept) or @has_spares(kept.parts, @later.size)

  estimate = @rests[done].estimate(parts) catch refusal {
    obstacles.extend(refusal.obstacles)
    has_unforced = best is some(found) and found.rank.group < Int(Group.forces_change)
    if is_forced or has_unforced { return }
    for component in refusal.suspects {
      if @broken.has(component) { continue }
      @explore_spares(component, parts, done, is_forced: true, edit best, edit obstacles)
    }

    return
  }

  obstacles.extend(estimate.obstacles)
  var cost = estimate.cost
  for component in @later[done..] {
    lowest = @shortlists[component].lowest_price() else return
    cost = Cost { price: cost.price + lowest, items: cost.items + 1 }
  }

  group = if is_forced {
    Group.forces_change
  } else {
    search.unforced_group(estimate.takes_adapters)
  }

  rank = Rank { group: Int(group), cost }
  if best is some(found) and found.rank <= rank { return }

  next = @later.get(done) else {
    best = Best { rank, parts: copy parts }
    return
  }

  @explore_spares(next, parts, done + 1, is_forced, edit best, edit obstacles)
}

// Explores with each spare that's worth trying for this component. `done` counts the component if
// it's one of the later ones.
fn Lookahead.explore_spares(
  self,
  component: Size,
  parts: [Frozen<Part>],
  done: Size,
  is_forced: Bool,
  edit best: Best?,
  edit obstacles: Set<Obstacle>,
) {
  proved require every at, each in @later {
    at >= done or each == component or @has_spare(parts, each)
  }

  proved require best is not some(given) or @has_spares(given.parts, @later.size)
  claim best is not some(kept) or @has_spares(kept.parts, @later.size)

  kind = parts[component].kind
  rivals = min(parts.count(part => part.shelf is none and part.kind == kind) - 1, @later.size)
  var trials = Trials.new(@shortlists[component], component, rivals)
  for twins in @shortlists[component].entries {
    spare = trials.worth_trying(twins, parts) else continue
    var met = Set<Obstacle>()
    @explore(swapped(parts, component, spare), done, is_forced, edit best, edit met)
    trials.note(twins, spare, met.keys())
    obstacles.add_all(met)
  }
}
