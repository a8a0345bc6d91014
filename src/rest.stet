// The rest of a bike, without the components whose spares are still to be chosen.
//
// Their connections and limits go with them, and that only takes rules away. So whatever spares
// they get, a fault of the rest remains, and the whole bike's adapters cost at least the rest's.
import ./assembly { Assembled, Assembler, Obstacle, Refusal }
import ./bike { Bike, Build, Connection }
import ./offer { Cost }
import ./parts { Part }
import ./stock { Stock }

pub type Rest {
  assembler: Assembler,
  absent: List<Size>,
  // The connections whose guest has nothing else to mount on at that point.
  loose: List<Connection>,
}

// What the rest's cheapest sound build takes from stock, and the obstacles that it had to get
// round.
pub data Estimate { cost: Cost, takes_adapters: Bool, obstacles: List<Obstacle> }

pub fn Rest.new(bike: Bike, stock: Stock, absent: [Size]) -> Rest {
  rest = without(bike, absent)
  loose = bike.connections.filter(
    each => not rest.connections.any(kept => kept.guest == each.guest and kept.point == each.point)
  )
  Rest { assembler: Assembler.new(Frozen.of(rest), stock), absent: copy absent, loose }
}

// Takes a part for every component, and ignores the absent ones. Fails with a Refusal if the others
// have no sound build.
pub fn Rest.estimate(self, parts: [Frozen<Part>]) -> Estimate {
  Assembled { offer, obstacles } = @assembler.assemble(@present(parts))
  Estimate { cost: offer.cost(), takes_adapters: offer.takes_adapters(), obstacles }
}

pub fn Rest.refusal(self, parts: [Frozen<Part>]) -> Refusal? {
  _ = @assembler.assemble(@present(parts)) catch refusal { return refusal }
  none
}

fn Rest.present(self, parts: [Frozen<Part>]) -> List<Frozen<Part>> {
  var present = copy parts
  for component in @absent { present[component] = @assembler.bike.fitted.parts[component] }
  for Connection { point, guest, .. } in @loose {
    if present[guest].fits.has(point) {
      present[guest].edit_value(part => part.fits.retain((each, _) => each != point))
    }
  }

  present
}

// An absent component keeps its position, but has a blank part that nothing is connected to.
fn without(bike: Bike, absent: [Size]) -> Bike {
  claim every each in result.connections {
    not absent.has(each.host) and not absent.has(each.guest)
  }

  claim every stated in result.limits { not absent.has(stated.component) }

  var parts = copy bike.fitted.parts
  for component in absent {
    parts[component] = Frozen.of(Part { name: parts[component].name, kind: parts[component].kind })
  }

  var connections = List<Connection>(), fitted = Build { parts, stacks: [] }
  for at, connection in bike.connections {
    if absent.has(connection.host) or absent.has(connection.guest) { continue }
    connections.push(connection)
    fitted.stacks.push(bike.fitted.stacks[at])
  }

  limits = bike.limits.filter(stated => not absent.has(stated.component))
  Bike { ..bike, connections, limits, fitted }
}
