// Sorts the spares for a broken component by what it takes to fit them.
import ./assembly { Assembler, Refusal }
import ./bike { Bike }
import ./offer { Offer }
import ./parts { Part }
import ./stock { Stock }

pub table Group | title: Str {
  direct        | "Direct fits"
  with_adapters | "Fits with adapters"
  forces_change | "Fits that force another change"
}

// `ways` starts with the cheapest. There's one way for each second part that would do, or just one
// if no second part is needed.
pub data Replacement { part: Frozen<Part>, group: Group, ways: List<Offer> }
  where not ways.is_empty()

// The refusal is from trying the part with no second change.
pub data RuledOut { part: Frozen<Part>, refusal: Refusal }

// Each spare of the broken part's kind is in one of the lists. Replacements start with the
// cheapest.
pub data Findings { replacements: List<Replacement>, ruled_out: List<RuledOut> }

pub fn find(bike: Frozen<Bike>, stock: Stock, broken: Size) -> Findings {
  require broken < bike.components.size

  assembler = Assembler.new(bike, stock)
  spares = bike.fitted.parts.map(fitted => stock.parts.filter(part => part.kind == fitted.kind))
  var replacements = List<Replacement>(), ruled_out = List<RuledOut>()
  for part in spares[broken] {
    parts = swapped(bike.fitted.parts, broken, part)
    offer = assembler.assemble(parts) catch refusal {
      others = refusal.suspects.filter(component => component != broken)
      ways = second_changes(assembler, parts, others.keys().sorted(), spares)
      if ways.is_empty() {
        ruled_out.push(RuledOut { part, refusal })
      } else {
        replacements.push(Replacement { part, group: :forces_change, ways })
      }

      continue
    }

    group: Group = if takes_adapters(offer) { :with_adapters } else { :direct }
    replacements.push(Replacement { part, group, ways: [offer] })
  }

  replacements.sort_by(replacement => replacement.ways[0].cost())
  Findings { replacements, ruled_out }
}

// Tries each spare for each of these components. `spares` has a list for every component.
fn second_changes(
  assembler: Assembler,
  parts: [Frozen<Part>],
  components: [Size],
  spares: [List<Frozen<Part>>],
) -> List<Offer> {
  var ways = List<Offer>()
  for component in components {
    for spare in spares[component] {
      ways.push(assembler.assemble(swapped(parts, component, spare)) catch Refusal(_) { continue })
    }
  }

  ways.sorted_by(way => way.cost())
}

fn swapped(parts: [Frozen<Part>], component: Size, spare: Frozen<Part>) -> List<Frozen<Part>> {
  var changed = copy parts
  changed[component] = spare
  changed
}

// Adapters that the rider brought don't count.
fn takes_adapters(offer: Offer) -> Bool {
  offer.build.stacks.any(stack => stack.any(adapter => adapter.shelf is not none))
}
