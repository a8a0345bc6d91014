// Sorts the spares for a broken component by the best repair that each can be in.
import ./assembly { Assembler, Refusal }
import ./bike { Bike }
import ./job { Job, swapped }
import ./lookahead { Lookahead }
import ./offer { Offer }
import ./parts { Limit, Part }
import ./repair
import ./rules
import ./soundness
import ./stock { Stock }

pub table Group | title: Str {
  direct        | "Direct fits"
  with_adapters | "Fits with adapters"
  forces_change | "Fits that force another change"
}

// `ways` starts with the cheapest. There's one way for each second part that would do, or just one
// if no second part is needed. They all have the same spares for any later components.
pub data Replacement { part: Frozen<Part>, group: Group, ways: List<Offer> }
  where not ways.is_empty()

// Each way is a repair of this bike from this stock, fits this part and the earlier choices, and is
// what its group says.
pub spec fn Replacement.is_for(self, bike: Frozen<Bike>, stock: Stock, job: Job) -> Bool {
  every way in @ways {
    identical(way.bike, bike)
      and repair.is_repair(bike, stock, job.broken, way.build)
      and job.is_kept_by(way.build.parts, @part)
      and match @group {
        :direct => not repair.has_second_part(way.build, job.broken)
          and not repair.has_new_adapter(way.build)
        :with_adapters =>
          not repair.has_second_part(way.build, job.broken) and repair.has_new_adapter(way.build)
        :forces_change => repair.has_second_part(way.build, job.broken)
      }
  }
}

// Why a spare is ruled out. It gets the first of these that's true.
pub type Reason =
  | sold_out
  | all_kept
  // The first limit of the bike that the spare breaks by itself.
  | beyond_bike_limit(Limit)
  // The refusal is from trying the spare with no second part, and without any later components.
  | faulty(Refusal)
  // That works, so the trouble is in finding spares for those components.
  | nothing_completes

pub data RuledOut { part: Frozen<Part>, reason: Reason }

// It's said to be sold out just if it is. If there's one left, and it breaks a limit of the bike by
// itself, the reason is the first such limit.
spec fn RuledOut.has_due_reason(self, bike: Bike, component: Int, is_sold_out: Bool) -> Bool {
  (@reason is :sold_out) == is_sold_out and every at, stated in bike.limits {
    if @part.shelf?.quantity != 0
        and soundness.breaks_alone(@part, component, stated)
        and every earlier in 0..at {
          not soundness.breaks_alone(@part, component, bike.limits[earlier])
        } {
      @reason is :beyond_bike_limit(limit) and limit == stated.limit
    }
  }
}

pub data Findings { replacements: List<Replacement>, ruled_out: List<RuledOut> }

// What each spare on one list is judged with.
type Search {
  job: Job,
  assembler: Assembler,
  // The stock's spares for each component.
  spares: List<List<Frozen<Part>>>,
  // None on the last list.
  lookahead: Lookahead?,
  // The names of the parts that there were none of before anything was kept.
  sold_out: Set<Text>,
}
  claim @job.is_for(@assembler.bike, @assembler.stock)
  claim @spares.size == @job.parts.size and every component, list in @spares {
    every spare in list {
      repair.is_spare_for(spare, @assembler.bike.fitted.parts[component], @assembler.stock)
    }
  }
  claim match @lookahead {
    some(ahead) => ahead.is_for(@assembler.bike, @assembler.stock, @job) and not @job.is_last()
    none => @job.is_last()
  }

type Outcome = fits(Replacement) | ruled_out(RuledOut)

// `stock` is what's left for this bike. `loaded` is the whole, and only says what's sold out.
pub fn find(bike: Frozen<Bike>, stock: Stock, job: Job, loaded: Stock) -> Findings {
  proved require job.is_for(bike, stock) and stock.lacks_all_sold_out_in(loaded)
  claim every found in result.replacements { found.is_for(bike, stock, job) }

  // Each spare of the current component's kind is listed once, and nothing else is.
  claim every name: Text {
    result.replacements.count(found => found.part.name == name)
        + result.ruled_out.count(spare => spare.part.name == name)
      == stock.parts.count(
        part => part.kind == bike.fitted.parts[job.current].kind and part.name == name
      )
  }

  // What's ruled out is the stock's, shelf and all.
  claim every spare in result.ruled_out {
    repair.is_spare_for(spare.part, bike.fitted.parts[job.current], stock)
  }

  claim every spare in result.ruled_out {
    spare.has_due_reason(bike, job.current, loaded.is_sold_out(spare.part.name))
  }

  // The lowest price comes first, among the spares and among each one's ways.
  claim every found in result.replacements { are_in_price_order(found.ways) }
  claim every at in 1..result.replacements.size {
    soundness.price(result.replacements[at - 1].ways[0].build)
      <= soundness.price(result.replacements[at].ways[0].build)
  }

  // A spare that can go straight on is never missed, and nothing is sold with it.
  claim every spare in stock.parts {
    if job.goes_straight_on(bike, spare) {
      any found in result.replacements { identical(found.part, spare) and found.group is :direct }
    }
  }

  search = Search.new(bike, stock, job, loaded)
  spares = search.spares[job.current]
  var replacements = List<Replacement>(), ruled_out = List<RuledOut>()
  for at, spare in spares {
    invariant every name: Text {
      replacements.count(found => found.part.name == name)
          + ruled_out.count(each => each.part.name == name)
        == spares[..at].count(each => each.name == name)
    }

    invariant every done in 0..at {
      if job.goes_straight_on(bike, spares[done]) {
        any found in replacements {
          identical(found.part, spares[done]) and found.group is :direct
        }
      }
    }

    invariant every found in replacements { are_in_price_order(found.ways) }

    match take search.judge(spare) {
      :fits(found) => replacements.push(found)
      :ruled_out(unfit) => ruled_out.push(unfit)
    }
  }

  replacements.sort_by(replacement => replacement.ways[0].cost())
  Findings { replacements, ruled_out }
}

fn Search.new(bike: Frozen<Bike>, stock: Stock, job: Job, loaded: Stock) -> Search {
  proved require job.is_for(bike, stock)
  claim identical(result.job, job)
    and identical(result.assembler.bike, bike)
    and identical(result.assembler.stock, stock)
  claim every name: Text { result.sold_out.has(name) == loaded.is_sold_out(name) }

  Search {
    job,
    assembler: Assembler.new(bike, stock),
    spares: bike.fitted.parts.map(fitted => stock.parts.filter(part => part.kind == fitted.kind)),
    lookahead: if job.is_last() { none } else { Lookahead.new(bike, stock, job) },
    sold_out: loaded.sold_out(),
  }
}

// Finds the best repair that has this spare, or the reason that there's none. Any later components
// get their spares first. Then it tries adapters alone, and last a second part.
fn Search.judge(self, part: Frozen<Part>) -> Outcome {
  proved require repair.is_spare_for(
    part,
    @assembler.bike.fitted.parts[@job.current],
    @assembler.stock,
  )
  proved require if @sold_out.has(part.name) { part.shelf?.quantity == 0 }
  claim match result {
    :fits(found) => identical(found.part, part)
      and found.is_for(@assembler.bike, @assembler.stock, @job)
      and are_in_price_order(found.ways)
    :ruled_out(unfit) => identical(unfit.part, part)
      and unfit.has_due_reason(@assembler.bike, @job.current, @sold_out.has(part.name))
  }

  claim if @job.goes_straight_on(@assembler.bike, part) {
    result is :fits(found) and found.group is :direct
  }

  if @sold_out.has(part.name) { return ruling_out(part, :sold_out) }
  if part.has_none_left() { return ruling_out(part, :all_kept) }

  // No adapter or second part can cure this.
  if rules.first_broken_alone(@assembler.bike, @job.current, part) is some(limit) {
    return ruling_out(part, :beyond_bike_limit(limit))
  }

  var parts = swapped(@job.parts, @job.current, part)
  if @lookahead is some(ahead) {
    parts = ahead.completed(parts) else {
      refusal = ahead.refusal(parts) else return ruling_out(part, :nothing_completes)
      return ruling_out(part, :faulty(refusal))
    }
  }

  offer = @assembler.assemble(parts).offer catch refusal {
    ways = @ways_with_second_part(parts, refusal.suspects)
    if ways.is_empty() { return ruling_out(part, :faulty(refusal)) }
    return :fits(Replacement { part, group: :forces_change, ways })
  }

  :fits(Replacement { part, group: unforced_group(offer.takes_adapters()), ways: [offer] })
}

fn ruling_out(part: Frozen<Part>, take reason: Reason) -> Outcome {
  :ruled_out(RuledOut { part, reason })
}

// Tries each spare for each of the suspects that isn't broken.
fn Search.ways_with_second_part(self, parts: [Frozen<Part>], suspects: Set<Size>) -> List<Offer> {
  proved require @job.is_filled_by(parts, @assembler.bike, @assembler.stock)
  claim are_in_price_order(result)
  claim every way in result { @is_second_change(way, parts) }

  var ways = List<Offer>()
  for component in suspects.keys().sorted() {
    invariant every way in ways { @is_second_change(way, parts) }

    if @job.broken.has(component) { continue }
    for spare in @spares[component] {
      changed = swapped(parts, component, spare)
      ways.push(@assembler.assemble(changed).offer catch Refusal(_) { continue })
    }
  }

  ways.sorted_by(way => way.cost())
}

// The way is a repair with these parts for the broken components, and a second part.
spec fn Search.is_second_change(self, way: Offer, parts: [Frozen<Part>]) -> Bool {
  identical(way.bike, @assembler.bike)
    and repair.is_repair(way.bike, @assembler.stock, @job.broken, way.build)
    and repair.has_second_part(way.build, @job.broken)
    and way.build.parts.size == parts.size
    and every at in @job.broken {
      at < parts.size and identical(way.build.parts[at], parts[at])
    }
}

// A spare that we have none of is always among those that are ruled out.
pub proof fn nothing_sold_out_is_offered(
  found: Replacement,
  bike: Frozen<Bike>,
  stock: Stock,
  job: Job,
) {
  require found.is_for(bike, stock, job)
  claim found.part.shelf is some(shelf) and shelf.quantity > 0
}

pub spec fn are_in_price_order(ways: [Offer]) -> Bool {
  every at in 1..ways.size {
    soundness.price(ways[at - 1].build) <= soundness.price(ways[at].build)
  }
}

// Returns the group of a repair that has no second part.
pub fn unforced_group(takes_adapters: Bool) -> Group {
  if takes_adapters { :with_adapters } else { :direct }
}
