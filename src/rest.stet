// The rest of a bike, without the components whose spares are still to be chosen.
//
// Their connections and limits go with them, and that only takes rules away. So whatever spares
// they get, a fault of the rest remains, and the whole bike's adapters cost at least the rest's.
import ./assembly { Assembler, Obstacle, Refusal }
import ./bike { Bike, Build, Connection }
import ./offer { Offer }
import ./parts { Part }
import ./stock { Stock }

pub type Rest {
  assembler: Assembler,
  absent: List<Size>,
  // The connections whose guest has nothing else to mount on at that point.
  loose: List<Connection>,
}

pub fn Rest.new(bike: Bike, stock: Stock, absent: [Size]) -> Rest {
  rest = without(bike, absent)
  loose = bike.connections.filter(
    each => not rest.connections.any(kept => kept.guest == each.guest and kept.point == each.point)
  )
  Rest { assembler: Assembler.new(Frozen.of(rest), stock), absent: copy absent, loose }
}

// Takes a part for every component, and ignores the absent ones. Fails with a Refusal if the others
// have no sound build. What it returns is no repair, since it isn't for the whole bike.
pub fn Rest.assemble(self, parts: [Frozen<Part>]) -> Offer { @assembler.assemble(@present(parts)) }

// The same, and adds the obstacles that it met.
pub fn Rest.assemble_noting(self, parts: [Frozen<Part>], edit obstacles: Set<Obstacle>) -> Offer {
  @assembler.assemble_noting(@present(parts), edit obstacles)
}

fn Rest.present(self, parts: [Frozen<Part>]) -> List<Frozen<Part>> {
  var present = copy parts
  for component in @absent { present[component] = @assembler.bike.fitted.parts[component] }
  for Connection { point, guest, .. } in @loose {
    if present[guest].fits.has(point) {
      present[guest].edit_value(part => part.fits.retain((each, _) => each != point))
    }
  }

  present
}

pub fn Rest.refusal(self, parts: [Frozen<Part>]) -> Refusal? {
  _ = @assemble(parts) catch refusal { return refusal }
  none
}

// An absent component keeps its position, but has a blank part that nothing is connected to.
fn without(bike: Bike, absent: [Size]) -> Bike {
  claim every each in result.connections {
    not absent.has(each.host) and not absent.has(each.guest)
  }

  claim every stated in result.limits { not absent.has(stated.component) }

  var parts = copy bike.fitted.parts
  for component in absent {
    parts[component] = Frozen.of(Part { name: parts[component].name, kind: parts[component].kind })
  }

  var connections = List<Connection>(), fitted = Build { parts, stacks: [] }
  for at, connection in bike.connections {
    if absent.has(connection.host) or absent.has(connection.guest) { continue }
    connections.push(connection)
    fitted.stacks.push(bike.fitted.stacks[at])
  }

  limits = bike.limits.filter(stated => not absent.has(stated.component))
  Bike { ..bike, connections, limits, fitted }
}
