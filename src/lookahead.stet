// Finds the best spares for the components that are still to be chosen. It only proposes them, and
// src/search.stet judges the whole repair as it would on the last list.
//
// It adds one spare at a time, and assembles the rest of the bike after each. Later spares can't
// cure a fault there, so if there is one, the change is forced at once or the attempt is dropped.
// So is an attempt that couldn't beat the best so far, even with the cheapest of the later spares.
//
// Spares with the same standards mostly fare alike, whatever their measures and limits. So it notes
// which limits got in the way with each spare that it tries, and skips a dearer one if they all
// would again.
import ./assembly { Obstacle, Refusal }
import ./bike { Bike }
import ./job { Job, swapped }
import ./offer { Cost }
import ./parts { Limit, Mount, Part, Shelf }
import ./repair
import ./rest { Rest }
import ./search { Group }
import ./stock { Stock }

pub type Lookahead {
  broken: List<Size>,
  pub readonly later: List<Size>,
  // The bike once it has spares for none of the later components, for one, and so on up to all.
  rests: List<Rest>,
  // The spares that are worth trying for each component, from the cheapest.
  spares: List<List<Versions>>,
  // Where those came from, for claims to name.
  pub readonly bike: ProofOnly<Bike>,
  pub readonly stock: ProofOnly<Stock>,
}
  claim @spares.size == @bike.fitted.parts.size and every component, list in @spares {
    every versions in list {
      every spare in versions.spares {
        repair.is_spare_for(spare, @bike.fitted.parts[component], @stock)
      }
    }
  }
  claim every component in @later { @broken.has(component) }

pub spec fn Lookahead.has_spare(self, parts: [Frozen<Part>], component: Int) -> Bool {
  0 <= component < parts.size
    and component < @bike.fitted.parts.size
    and repair.is_spare_for(parts[component], @bike.fitted.parts[component], @stock)
}

spec fn Lookahead.has_spares(self, parts: [Frozen<Part>], done: Int) -> Bool {
  every at, component in @later { at >= done or @has_spare(parts, component) }
}

// Spares that differ only in their names and shelves, so that no rule but the stock's can tell them
// apart. The cheapest comes first, and is the only one worth trying until it runs out.
data Versions {
  spares: List<Frozen<Part>>,
  // Among a component's spares, it's the same for those that only a limit could tell apart.
  form: Size,
}

// A spare that was tried for a component. In the attempts with it, it broke the limits of
// `obstacles`, and other parts broke those in `imposed`, which are its own.
data Trial { spare: Frozen<Part>, form: Size, obstacles: List<Obstacle>, imposed: List<Limit> }

fn Trial.new(component: Size, spare: Frozen<Part>, form: Size, met: [Obstacle]) -> Trial {
  Trial {
    spare,
    form,
    obstacles: met.filter(each => each.breach.component == component),
    imposed: met
      .filter(each => each.breach.stated_by == :part(component))
      .map(each => each.breach.limit),
  }
}

// Says whether each attempt would go no better with this spare in place of the one that was tried.
fn Trial.rules_out(self, spare: Part, form: Size) -> Bool {
  @form == form
    and shelf_of(@spare).price <= shelf_of(spare).price
    and @obstacles.all(each => each.stops(spare))
    and @imposed.all(
      limit => share_limit(@spare.fits, spare.fits, limit)
        and share_limit(@spare.offers, spare.offers, limit)
    )
}

// Says whether the others have this limit at every point where the first mounts do.
fn share_limit(mounts: Map<Text, Mount>, others: Map<Text, Mount>, limit: Limit) -> Bool {
  mounts.all((point, mount) => not mount.limits.has(limit) or others[point].limits.has(limit))
}

// The earlier group is better, and then the lower cost.
data Rank is Ordered { group: Int, cost: Cost }

data Best { rank: Rank, parts: List<Frozen<Part>> }

pub fn Lookahead.new(bike: Bike, stock: Stock, job: Job) -> Lookahead {
  claim identical(result.bike, bike) and identical(result.stock, stock)
  claim every at: Size {
    result.later.has(at) == (job.broken.has(at) and at > job.current)
  }

  later = job.later()
  adapters = stock.adapters + bike.fitted.stacks.flat_map(stack => stack)
  added_to = Set.of(adapters.flat_map(adapter => adapter.adds.keys()))
  var made = Lookahead {
    broken: job.broken,
    later,
    rests: List.filled_by(later.size + 1, done => Rest.new(bike, stock, later[done..])),
    spares: bike.fitted.parts.map(fitted => versions_of(fitted, stock, added_to)),
    bike: proof_only(bike),
    stock: proof_only(stock),
  }

  // A cheap spare that can never be used would make every attempt look promising. So each is first
  // tried alone, without the other components that are still to be chosen.
  var alone = Lookahead { ..made, later: [], rests: [] }
  for component in later {
    alone.rests = [Rest.new(bike, stock, later.filter(each => each != component) + [job.current])]
    made.spares[component] = made.spares[component].filter(versions => {
      cheapest_left(versions, job.parts) is some(spare)
        and alone.completed(swapped(job.parts, component, spare)) is not none
    })
  }

  made
}

// Returns the parts with the best repair's spares for the later components, or none if there's no
// repair. A change that the repair forces is left out.
pub fn Lookahead.completed(self, parts: [Frozen<Part>]) -> List<Frozen<Part>>? {
  claim if result is some(whole) {
    whole.size == parts.size and every at, part in whole {
      if @later.has(at) { @has_spare(whole, at) } else { identical(part, parts[at]) }
    }
  }

  var best: Best? = none, obstacles = Set<Obstacle>()
  @explore(parts, 0, is_forced: false, edit best, edit obstacles)
  found = try best
  List.filled_by(parts.size, at => if @later.has(at) { found.parts[at] } else { parts[at] })
}

// Returns what's wrong with the bike whatever the later components get, if anything is.
pub fn Lookahead.refusal(self, parts: [Frozen<Part>]) -> Refusal? {
  _ = @rests[0].estimate(parts) catch refusal { return refusal }
  none
}

// `parts` has spares for the first `done` of the later components.
fn Lookahead.explore(
  self,
  parts: [Frozen<Part>],
  done: Size,
  is_forced: Bool,
  edit best: Best?,
  edit obstacles: Set<Obstacle>,
) {
  proved require @has_spares(parts, done)
  proved require best is not some(given) or @has_spares(given.parts, @later.size)
  claim best is not some(kept) or @has_spares(kept.parts, @later.size)

  estimate = @rests[done].estimate(parts) catch refusal {
    obstacles.extend(refusal.obstacles)
    has_unforced = best is some(found) and found.rank.group < Int(Group.forces_change)
    if is_forced or has_unforced { return }
    for component in refusal.suspects {
      if @broken.has(component) { continue }
      @explore_spares(component, parts, done, is_forced: true, edit best, edit obstacles)
    }

    return
  }

  obstacles.extend(estimate.obstacles)
  var cost = estimate.cost
  for component in @later[done..] {
    cheapest = @spares[component].first() else return
    cost = Cost { price: cost.price + shelf_of(cheapest.spares[0]).price, items: cost.items + 1 }
  }

  group = if is_forced {
    Group.forces_change
  } else {
    search.unforced_group(estimate.takes_adapters)
  }

  rank = Rank { group: Int(group), cost }
  if best is some(found) and found.rank <= rank { return }

  next = @later.get(done) else {
    best = Best { rank, parts: copy parts }
    return
  }

  @explore_spares(next, parts, done + 1, is_forced, edit best, edit obstacles)
}

// Explores with each spare that's worth trying for this component. `done` counts the component if
// it's one of the later ones.
fn Lookahead.explore_spares(
  self,
  component: Size,
  parts: [Frozen<Part>],
  done: Size,
  is_forced: Bool,
  edit best: Best?,
  edit obstacles: Set<Obstacle>,
) {
  proved require every at, each in @later {
    at >= done or each == component or @has_spare(parts, each)
  }

  proved require best is not some(given) or @has_spares(given.parts, @later.size)
  claim best is not some(kept) or @has_spares(kept.parts, @later.size)

  // Another component of this kind may need the last of a spare that was tried here. So a spare is
  // only skipped once it's ruled out by more trials than there could be such rivals.
  kind = parts[component].kind
  rivals = min(parts.count(part => part.shelf is none and part.kind == kind) - 1, @later.size)
  var trials = List<Trial>()
  for versions in @spares[component] {
    spare = cheapest_left(versions, parts) else continue
    if trials.count(trial => trial.rules_out(spare, versions.form)) > rivals { continue }

    var met = Set<Obstacle>()
    @explore(swapped(parts, component, spare), done, is_forced, edit best, edit met)
    trials.push(Trial.new(component, spare, versions.form, met.keys()))
    obstacles.add_all(met)
  }
}

// `added_to` has the measures that any adapter adds to.
fn versions_of(fitted: Part, stock: Stock, added_to: Set<Text>) -> List<Versions> {
  claim every versions in result {
    every spare in versions.spares { repair.is_spare_for(spare, fitted, stock) }
  }

  spares = stock.parts.filter(part => part.kind == fitted.kind and shelf_of(part).quantity > 0)
  var found = List<Versions>()
  for spare in spares.sorted_by(part => shelf_of(part).price) {
    if found.find_where(each => are_alike(each.spares[0], spare)) is some(at) {
      found[at].spares.push(spare)
    } else {
      form = found.find_where(each => have_one_form(each.spares[0], spare, added_to))
      found.push(Versions { spares: [spare], form: form else found.size })
    }
  }

  found
}

fn are_alike(a: Part, b: Part) -> Bool {
  a.measures == b.measures and a.fits == b.fits and a.offers == b.offers
}

// Says whether, limits aside, the same adapters can join both parts to the same others.
fn have_one_form(a: Part, b: Part, added_to: Set<Text>) -> Bool {
  have_same_standards(a.fits, b.fits)
    and have_same_standards(a.offers, b.offers)
    and added_to.all(measure => a.measures.has(measure) == b.measures.has(measure))
}

fn have_same_standards(a: Map<Text, Mount>, b: Map<Text, Mount>) -> Bool {
  a.size == b.size and a.all((point, mount) => b.get(point)?.standards == mount.standards)
}

// Returns the cheapest version that these parts haven't taken the last of.
fn cheapest_left(versions: Versions, parts: [Frozen<Part>]) -> Frozen<Part>? {
  try versions.spares.first_where(spare => {
    taken = parts.count(part => part.shelf is not none and part.name == spare.name)
    taken < shelf_of(spare).quantity
  })
}

fn shelf_of(spare: Part) -> read Shelf { spare.shelf else panic("all that's in stock has a shelf") }
