// Sorts the spares for a broken component by the best repair that each can be in.
import ./assembly { Assembler, Refusal }
import ./bike { Bike }
import ./job { Job, swapped }
import ./lookahead { Lookahead }
import ./offer { Offer }
import ./parts { Part }
import ./repair
import ./soundness
import ./stock { Stock }

pub table Group | title: Str {
  direct        | "Direct fits"
  with_adapters | "Fits with adapters"
  forces_change | "Fits that force another change"
}

// `ways` starts with the cheapest. There's one way for each second part that would do, or just one
// if no second part is needed. They all have the same spares for any later components.
pub data Replacement { part: Frozen<Part>, group: Group, ways: List<Offer> }
  where not ways.is_empty()

// Each way is a repair of this bike from this stock, fits this part and the earlier choices, and is
// what its group says.
pub spec fn Replacement.is_for(self, bike: Frozen<Bike>, stock: Stock, job: Job) -> Bool {
  every way in @ways {
    identical(way.bike, bike)
      and repair.is_repair(bike, stock, job.broken, way.build)
      and job.is_kept_by(way.build.parts, @part)
      and match @group {
        :direct => not repair.has_second_part(way.build, job.broken)
          and not repair.has_new_adapter(way.build)
        :with_adapters =>
          not repair.has_second_part(way.build, job.broken) and repair.has_new_adapter(way.build)
        :forces_change => repair.has_second_part(way.build, job.broken)
      }
  }
}

// The refusal is from trying the part with no second change, and without any later components. It's
// none if that works, so that the trouble is in finding spares for those.
pub data RuledOut { part: Frozen<Part>, refusal: Refusal? }

pub data Findings { replacements: List<Replacement>, ruled_out: List<RuledOut> }

// What each spare on one list is judged with.
type Search {
  job: Job,
  assembler: Assembler,
  // The stock's spares for each component.
  spares: List<List<Frozen<Part>>>,
  // None on the last list.
  lookahead: Lookahead?,
}
  claim @job.is_for(@assembler.bike, @assembler.stock)
  claim @spares.size == @job.parts.size and every component, list in @spares {
    every spare in list {
      repair.is_spare_for(spare, @assembler.bike.fitted.parts[component], @assembler.stock)
    }
  }
  claim match @lookahead {
    some(ahead) => ahead.is_for(@assembler.bike, @assembler.stock, @job) and not @job.is_last()
    none => @job.is_last()
  }

type Outcome = fits(Replacement) | ruled_out(RuledOut)

pub fn find(bike: Frozen<Bike>, stock: Stock, job: Job) -> Findings {
  proved require job.is_for(bike, stock)
  claim every found in result.replacements { found.is_for(bike, stock, job) }

  // Each spare of the current component's kind is listed once, and nothing else is.
  claim every name: Text {
    result.replacements.count(found => found.part.name == name)
        + result.ruled_out.count(spare => spare.part.name == name)
      == stock.parts.count(
        part => part.kind == bike.fitted.parts[job.current].kind and part.name == name
      )
  }

  // What's ruled out is the stock's, shelf and all.
  claim every spare in result.ruled_out {
    repair.is_spare_for(spare.part, bike.fitted.parts[job.current], stock)
  }

  // The lowest price comes first, among the spares and among each one's ways.
  claim every found in result.replacements { are_in_price_order(found.ways) }
  claim every at in 1..result.replacements.size {
    soundness.price(result.replacements[at - 1].ways[0].build)
      <= soundness.price(result.replacements[at].ways[0].build)
  }

  // A spare that can go straight on is never missed, and nothing is sold with it.
  claim every spare in stock.parts {
    if job.goes_straight_on(bike, spare) {
      any found in result.replacements { identical(found.part, spare) and found.group is :direct }
    }
  }

  search = Search.new(bike, stock, job)
  spares = search.spares[job.current]
  var replacements = List<Replacement>(), ruled_out = List<RuledOut>()
  for at, spare in spares {
    invariant every name: Text {
      replacements.count(found => found.part.name == name)
          + ruled_out.count(each => each.part.name == name)
        == spares[..at].count(each => each.name == name)
    }

    invariant every done in 0..at {
      if job.goes_straight_on(bike, spares[done]) {
        any found in replacements {
          identical(found.part, spares[done]) and found.group is :direct
        }
      }
    }

    invariant every found in replacements { found.is_for(bike, stock, job) }
    invariant every found in replacements { are_in_price_order(found.ways) }

    match take search.judge(spare) {
      :fits(found) => replacements.push(found)
      :ruled_out(unfit) => ruled_out.push(unfit)
    }
  }

  replacements.sort_by(replacement => replacement.ways[0].cost())
  Findings { replacements, ruled_out }
}

fn Search.new(bike: Frozen<Bike>, stock: Stock, job: Job) -> Search {
  proved require job.is_for(bike, stock)
  claim identical(result.job, job)
    and identical(result.assembler.bike, bike)
    and identical(result.assembler.stock, stock)

  Search {
    job,
    assembler: Assembler.new(bike, stock),
    spares: bike.fitted.parts.map(fitted => stock.parts.filter(part => part.kind == fitted.kind)),
    lookahead: if job.is_last() { none } else { Lookahead.new(bike, stock, job) },
  }
}

// Finds the best repair that has this spare. Any later components get their spares first. Then it
// tries adapters alone, and last a second part.
fn Search.judge(self, part: Frozen<Part>) -> Outcome {
  proved require repair.is_spare_for(
    part,
    @assembler.bike.fitted.parts[@job.current],
    @assembler.stock,
  )
  claim match result {
    :fits(found) => identical(found.part, part)
      and found.is_for(@assembler.bike, @assembler.stock, @job)
      and are_in_price_order(found.ways)
    :ruled_out(unfit) => identical(unfit.part, part)
  }

  claim if @job.goes_straight_on(@assembler.bike, part) {
    result is :fits(found) and found.group is :direct
  }

  var parts = swapped(@job.parts, @job.current, part)
  if @lookahead is some(ahead) {
    parts = ahead.completed(parts)
      else return :ruled_out(RuledOut { part, refusal: ahead.refusal(parts) })
  }

  offer = @assembler.assemble(parts).offer catch refusal {
    ways = @ways_with_second_part(parts, refusal.suspects)
    if ways.is_empty() { return :ruled_out(RuledOut { part, refusal }) }
    return :fits(Replacement { part, group: :forces_change, ways })
  }

  :fits(Replacement { part, group: unforced_group(offer.takes_adapters()), ways: [offer] })
}

// Tries each spare for each of the suspects that isn't broken.
fn Search.ways_with_second_part(self, parts: [Frozen<Part>], suspects: Set<Size>) -> List<Offer> {
  proved require @job.is_filled_by(parts, @assembler.bike, @assembler.stock)
  claim are_in_price_order(result)
  claim every way in result { @is_second_change(way, parts) }

  var ways = List<Offer>()
  for component in suspects.keys().sorted() {
    invariant every way in ways { @is_second_change(way, parts) }

    if @job.broken.has(component) { continue }
    for spare in @spares[component] {
      changed = swapped(parts, component, spare)
      ways.push(@assembler.assemble(changed).offer catch Refusal(_) { continue })
    }
  }

  ways.sorted_by(way => way.cost())
}

// The way is a repair with these parts for the broken components, and a second part.
spec fn Search.is_second_change(self, way: Offer, parts: [Frozen<Part>]) -> Bool {
  identical(way.bike, @assembler.bike)
    and repair.is_repair(way.bike, @assembler.stock, @job.broken, way.build)
    and repair.has_second_part(way.build, @job.broken)
    and way.build.parts.size == parts.size
    and every at in @job.broken {
      at < parts.size and identical(way.build.parts[at], parts[at])
    }
}

// A spare that we have none of is always among those that are ruled out.
pub proof fn nothing_sold_out_is_offered(
  found: Replacement,
  bike: Frozen<Bike>,
  stock: Stock,
  job: Job,
) {
  require found.is_for(bike, stock, job)
  claim found.part.shelf is some(shelf) and shelf.quantity > 0
}

pub spec fn are_in_price_order(ways: [Offer]) -> Bool {
  every at in 1..ways.size {
    soundness.price(ways[at - 1].build) <= soundness.price(ways[at].build)
  }
}

// Returns the group of a repair that has no second part.
pub fn unforced_group(takes_adapters: Bool) -> Group {
  if takes_adapters { :with_adapters } else { :direct }
}
