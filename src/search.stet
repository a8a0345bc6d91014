// Sorts the spares for a broken component by the best repair that each can be in.
import ./assembly { Assembler, Refusal }
import ./bike { Bike }
import ./job { Job, swapped }
import ./lookahead { Lookahead }
import ./offer { Offer }
import ./parts { Part }
import ./repair
import ./soundness
import ./stock { Stock }

pub table Group | title: Str {
  direct        | "Direct fits"
  with_adapters | "Fits with adapters"
  forces_change | "Fits that force another change"
}

// `ways` starts with the cheapest. There's one way for each second part that would do, or just one
// if no second part is needed. They all have the same spares for any later components.
pub data Replacement { part: Frozen<Part>, group: Group, ways: List<Offer> }
  where not ways.is_empty()

// Each way is a repair of this bike from this stock, fits this part and the earlier choices, and is
// what its group says.
pub spec fn Replacement.is_for(self, bike: Frozen<Bike>, stock: Stock, job: Job) -> Bool {
  every way in @ways {
    identical(way.bike, bike)
      and repair.is_repair(bike, stock, job.broken, way.build)
      and job.is_kept_by(way.build.parts, @part)
      and match @group {
        :direct => not repair.has_second_part(way.build, job.broken)
          and not repair.has_new_adapter(way.build)
        :with_adapters =>
          not repair.has_second_part(way.build, job.broken) and repair.has_new_adapter(way.build)
        :forces_change => repair.has_second_part(way.build, job.broken)
      }
  }
}

// The refusal is from trying the part with no second change, and without any later components. It's
// none if that works, so that the trouble is in finding spares for those.
pub data RuledOut { part: Frozen<Part>, refusal: Refusal? }

pub data Findings { replacements: List<Replacement>, ruled_out: List<RuledOut> }

pub fn find(bike: Frozen<Bike>, stock: Stock, job: Job) -> Findings {
  proved require job.is_for(bike, stock)
  claim every found in result.replacements { found.is_for(bike, stock, job) }

  // Each spare of the current component's kind is listed once, and nothing else is.
  claim every name: Text {
    result.replacements.count(found => found.part.name == name)
        + result.ruled_out.count(spare => spare.part.name == name)
      == stock.parts.count(
        part => part.kind == bike.fitted.parts[job.current].kind and part.name == name
      )
  }

  // What's ruled out is the stock's, shelf and all.
  claim every spare in result.ruled_out {
    repair.is_spare_for(spare.part, bike.fitted.parts[job.current], stock)
  }

  // The lowest price comes first, among the spares and among each one's ways.
  claim every found in result.replacements { are_in_price_order(found.ways) }
  claim every at in 1..result.replacements.size {
    soundness.price(result.replacements[at - 1].ways[0].build)
      <= soundness.price(result.replacements[at].ways[0].build)
  }

  // A spare that can go straight on is never missed, and nothing is sold with it.
  claim every spare in stock.parts {
    if job.goes_straight_on(bike, spare) {
      any found in result.replacements { identical(found.part, spare) and found.group is :direct }
    }
  }

  assembler = Assembler.new(bike, stock)
  spares = bike.fitted.parts.map(fitted => stock.parts.filter(part => part.kind == fitted.kind))
  lookahead: Lookahead? = if job.is_last() { none } else { Lookahead.new(bike, stock, job) }
  var replacements = List<Replacement>(), ruled_out = List<RuledOut>()
  prove every component, list in spares {
    every spare in list {
      repair.is_spare_for(spare, bike.fitted.parts[component], stock)
    }
  }

  for at, part in spares[job.current] {
    invariant every name: Text {
      replacements.count(found => found.part.name == name)
          + ruled_out.count(spare => spare.part.name == name)
        == spares[job.current][..at].count(spare => spare.name == name)
    }

    invariant every done in 0..at {
      if job.goes_straight_on(bike, spares[job.current][done]) {
        any found in replacements {
          identical(found.part, spares[job.current][done]) and found.group is :direct
        }
      }
    }

    invariant every found in replacements { found.is_for(bike, stock, job) }
    invariant every found in replacements { are_in_price_order(found.ways) }

    var parts = swapped(job.parts, job.current, part)
    if lookahead is some(ahead) {
      parts = ahead.completed(parts) else {
        ruled_out.push(RuledOut { part, refusal: ahead.refusal(parts) })
        continue
      }
    }

    prove job.is_filled_by(parts, bike, stock) and job.is_kept_by(parts, part)
    offer = assembler.assemble(parts).offer catch refusal {
      others = refusal.suspects.filter(component => not job.broken.has(component))
      ways = second_changes(assembler, parts, others.keys().sorted(), spares)
      prove every way in ways {
        repair.is_repair(bike, stock, job.broken, way.build)
          and job.is_kept_by(way.build.parts, part)
          and repair.has_second_part(way.build, job.broken)
      }

      if ways.is_empty() {
        ruled_out.push(RuledOut { part, refusal })
      } else {
        replacements.push(Replacement { part, group: :forces_change, ways })
      }

      continue
    }

    prove repair.is_repair(bike, stock, job.broken, offer.build)
    replacements.push(Replacement {
      part,
      group: unforced_group(offer.takes_adapters()),
      ways: [offer],
    })
  }

  replacements.sort_by(replacement => replacement.ways[0].cost())
  Findings { replacements, ruled_out }
}

// A spare that we have none of is always among those that are ruled out.
pub proof fn nothing_sold_out_is_offered(
  found: Replacement,
  bike: Frozen<Bike>,
  stock: Stock,
  job: Job,
) {
  require found.is_for(bike, stock, job)
  claim found.part.shelf is some(shelf) and shelf.quantity > 0
}

pub spec fn are_in_price_order(ways: [Offer]) -> Bool {
  every at in 1..ways.size {
    soundness.price(ways[at - 1].build) <= soundness.price(ways[at].build)
  }
}

// Tries each spare for each of these components. `spares` has a list for every component.
fn second_changes(
  assembler: Assembler,
  parts: [Frozen<Part>],
  components: [Size],
  spares: [List<Frozen<Part>>],
) -> List<Offer> {
  claim are_in_price_order(result)
  claim every way in result { is_second_change(way, assembler, parts, components, spares) }

  var ways = List<Offer>()
  for component in components {
    invariant every way in ways { is_second_change(way, assembler, parts, components, spares) }

    for spare in spares[component] {
      changed = swapped(parts, component, spare)
      ways.push(assembler.assemble(changed).offer catch Refusal(_) { continue })
    }
  }

  ways.sorted_by(way => way.cost())
}

spec fn is_second_change(
  way: Offer,
  assembler: Assembler,
  parts: [Frozen<Part>],
  components: [Size],
  spares: [List<Frozen<Part>>],
) -> Bool {
  identical(way.bike, assembler.bike) and any component in components {
    component < spares.size and component < parts.size and any spare in spares[component] {
      assembler.is_build_of(parts.with_item_at(component, spare), way.build)
    }
  }
}

// Returns the group of a repair that has no second part.
pub fn unforced_group(takes_adapters: Bool) -> Group {
  if takes_adapters { :with_adapters } else { :direct }
}
