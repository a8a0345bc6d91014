// Which of a component's spares are worth trying, while looking ahead. A spare is skipped if a
// cheaper one is sure to do as well, and there are two ways to be sure of that.
//
// 1. Twins differ only in their names and shelves, so they fare alike in any repair. That's known
//    before the search, and only the cheapest that's left is ever tried.
// 2. A family's spares differ in their measures and limits too, so it depends on the other parts
//    whether they fare alike. That's learned during the search. `Trials` notes which limits got in
//    the way of each spare that's tried, and skips a dearer one if they all would again.
import ./assembly { Obstacle }
import ./parts { Limit, Mount, Part, Price, Shelf }
import ./repair
import ./stock { Stock }

// `entries` starts with the one that has the cheapest spare.
pub data Shortlist { entries: List<Twins>, family_count: Size }

// `spares` starts with the cheapest. A shortlist's families are numbered from 0.
pub data Twins { spares: List<Frozen<Part>>, family_number: Size }

// The spares that have been tried for one component, with the same parts for the others.
pub type Trials {
  component: Size,
  // How many other components could still want one of the same spares.
  rivals: Int,
  // Has a list for each family's number.
  by_family: List<List<Trial>>,
}

// In the attempts with this spare, it broke the limits of `obstacles`, and other parts broke those
// in `imposed`, which are its own.
data Trial { spare: Frozen<Part>, obstacles: List<Obstacle>, imposed: List<Limit> }

pub spec fn Shortlist.is_for(self, fitted: Part, stock: Stock) -> Bool {
  every twins in @entries {
    every spare in twins.spares { repair.is_spare_for(spare, fitted, stock) }
  }
}

// Has all the spares that are left for this part. `added_to` has the measures that any adapter adds
// to.
pub fn Shortlist.new(fitted: Part, stock: Stock, added_to: Set<Text>) -> Shortlist {
  claim result.is_for(fitted, stock)

  spares = stock.parts.filter(part => part.kind == fitted.kind and not part.has_none_left())
  var entries = List<Twins>(), first_of_each_family = List<Frozen<Part>>()
  for spare in spares.sorted_by(part => shelf_of(part).price) {
    if entries.find_where(twins => are_twins(twins.spares[0], spare)) is some(at) {
      entries[at].spares.push(spare)
      continue
    }

    family_number = first_of_each_family.find_where(first => are_related(first, spare, added_to))
      else first_of_each_family.size
    if family_number == first_of_each_family.size { first_of_each_family.push(spare) }
    entries.push(Twins { spares: [spare], family_number })
  }

  Shortlist { entries, family_count: first_of_each_family.size }
}

pub fn Shortlist.lowest_price(self) -> Price? { shelf_of((try @entries.first()).spares[0]).price }

// Returns the cheapest that these parts haven't taken the last of.
pub fn Twins.cheapest_left(self, parts: [Frozen<Part>]) -> Frozen<Part>? {
  try @spares.first_where(spare => {
    taken = parts.count(part => part.shelf is not none and part.name == spare.name)
    taken < shelf_of(spare).quantity
  })
}

pub fn Trials.new(shortlist: Shortlist, component: Size, rivals: Int) -> Trials {
  Trials { component, rivals, by_family: List.filled(shortlist.family_count, []) }
}

// Returns the one of these twins to try with these parts, or none if they can all be skipped.
pub fn Trials.worth_trying(self, twins: Twins, parts: [Frozen<Part>]) -> Frozen<Part>? {
  spare = try twins.cheapest_left(parts)

  // A rival may need the last of a spare that was tried, so it takes one more that does as well.
  var as_good = 0
  for trial in @by_family[twins.family_number] {
    if trial.did_as_well_as(spare) { as_good += 1 }
    if as_good > @rivals { return none }
  }

  spare
}

// `met` has the obstacles from all the attempts with this spare.
pub fn Trials.note(edit self, twins: Twins, spare: Frozen<Part>, met: [Obstacle]) {
  @by_family[twins.family_number].push(Trial {
    spare,
    obstacles: met.filter(each => each.breach.component == @component),
    imposed: met
      .filter(each => each.breach.stated_by == :part(@component))
      .map(each => each.breach.limit),
  })
}

// Says whether each attempt would go no better with this relative in place of the one that was
// tried.
fn Trial.did_as_well_as(self, relative: Part) -> Bool {
  shelf_of(@spare).price <= shelf_of(relative).price
    and @obstacles.all(each => each.stops(relative))
    and @imposed.all(
      limit => share_limit(@spare.fits, relative.fits, limit)
        and share_limit(@spare.offers, relative.offers, limit)
    )
}

// Says whether the others have this limit at every point where the first mounts do.
fn share_limit(mounts: Map<Text, Mount>, others: Map<Text, Mount>, limit: Limit) -> Bool {
  mounts.all((point, mount) => not mount.limits.has(limit) or others[point].limits.has(limit))
}

fn are_twins(a: Part, b: Part) -> Bool {
  a.measures == b.measures and a.fits == b.fits and a.offers == b.offers
}

// Says whether both are of one family: limits aside, the same adapters join them to the same parts.
fn are_related(a: Part, b: Part, added_to: Set<Text>) -> Bool {
  have_same_standards(a.fits, b.fits)
    and have_same_standards(a.offers, b.offers)
    and added_to.all(measure => a.measures.has(measure) == b.measures.has(measure))
}

fn have_same_standards(a: Map<Text, Mount>, b: Map<Text, Mount>) -> Bool {
  a.size == b.size and a.all((point, mount) => b.get(point)?.standards == mount.standards)
}

fn shelf_of(spare: Part) -> read Shelf { spare.shelf else panic("all that's in stock has a shelf") }
