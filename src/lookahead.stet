// Finds the best spares for the components that are still to be chosen. It only proposes them, and
// src/search.stet judges the whole repair as it would on the last list.
//
// It adds one spare at a time, and assembles the rest of the bike after each. Later spares can't
// cure a fault there, so if there is one, the change is forced at once or the attempt is dropped.
import ./assembly { Refusal }
import ./bike { Bike }
import ./job { Job, swapped }
import ./offer { Cost }
import ./parts { Part }
import ./rest { Rest }
import ./search { Group }
import ./stock { Stock }

pub type Lookahead {
  broken: List<Size>,
  later: List<Size>,
  // The bike once it has spares for none of the later components, for one, and so on up to all.
  rests: List<Rest>,
  // The spares for each component.
  spares: List<List<Frozen<Part>>>,
}

// The earlier group is better, and then the lower cost.
data Rank is Ordered { group: Int, cost: Cost }

data Best { rank: Rank, parts: List<Frozen<Part>> }

pub fn Lookahead.new(bike: Bike, stock: Stock, job: Job) -> Lookahead {
  later = job.later()
  Lookahead {
    broken: job.broken,
    later,
    rests: List.filled_by(later.size + 1, done => Rest.new(bike, stock, later[done..])),
    spares: bike.fitted.parts.map(fitted => stock.parts.filter(part => part.kind == fitted.kind)),
  }
}

// Returns the parts with the best repair's spares for the later components, or none if there's no
// repair. A change that the repair forces is left out.
pub fn Lookahead.completed(self, parts: [Frozen<Part>]) -> List<Frozen<Part>>? {
  var best: Best? = none
  @explore(parts, 0, is_forced: false, edit best)
  found = try best
  List.filled_by(parts.size, at => if @later.has(at) { found.parts[at] } else { parts[at] })
}

// Returns what's wrong with the bike whatever the later components get, if anything is.
pub fn Lookahead.refusal(self, parts: [Frozen<Part>]) -> Refusal? {
  _ = @rests[0].assemble(parts) catch refusal { return refusal }
  none
}

// `parts` has spares for the first `done` of the later components.
fn Lookahead.explore(self, parts: [Frozen<Part>], done: Size, is_forced: Bool, edit best: Best?) {
  rest = @rests[done].assemble(parts) catch refusal {
    if is_forced { return }
    for component in refusal.suspects.filter(each => not @broken.has(each)) {
      for spare in @spares[component] {
        @explore(swapped(parts, component, spare), done, is_forced: true, edit best)
      }
    }

    return
  }

  group = if is_forced { Group.forces_change } else { search.unforced_group(rest) }
  rank = Rank { group: Int(group), cost: rest.cost() }
  if best is some(found) and found.rank <= rank { return }

  component = @later.get(done) else {
    best = Best { rank, parts: copy parts }
    return
  }

  for spare in @spares[component] {
    @explore(swapped(parts, component, spare), done + 1, is_forced, edit best)
  }
}
