// Which components a repair is for, and the spares that have been chosen for them so far.
import ./bike { Bike }
import ./parts { Part }
import ./repair
import ./stock { Stock }

pub data Job {
  // The components to replace, in the bike's order, which is the order that spares are chosen in.
  broken: List<Size>,
  // The one whose spare is being chosen.
  current: Size,
  // The bike's parts, with the spares for the earlier ones in place.
  parts: List<Frozen<Part>>,
}

pub spec fn Job.is_for(self, bike: Bike, stock: Stock) -> Bool {
  @broken.has(@current)
    and @parts.size == bike.fitted.parts.size
    and every component in @broken { component < @parts.size }
    and every at, part in @parts {
      if @broken.has(at) and at < @current {
        repair.is_spare_for(part, bike.fitted.parts[at], stock)
      } else {
        identical(part, bike.fitted.parts[at])
      }
    }
}

// These parts have the earlier choices, and this spare for the current component.
pub spec fn Job.is_kept_by(self, parts: [Frozen<Part>], spare: Frozen<Part>) -> Bool {
  @broken.has(@current)
    and @current < parts.size == @parts.size
    and identical(parts[@current], spare)
    and every at in @broken {
      if at < @current { identical(parts[at], @parts[at]) }
    }
}

// These parts have a spare for each broken component, and all the rest came with the bike.
pub spec fn Job.is_filled_by(self, parts: [Frozen<Part>], bike: Bike, stock: Stock) -> Bool {
  parts.size == bike.fitted.parts.size and every at, part in parts {
    if @broken.has(at) {
      repair.is_spare_for(part, bike.fitted.parts[at], stock)
    } else {
      identical(part, bike.fitted.parts[at])
    }
  }
}

// This is the last spare to be chosen, and the bike is sound with it, the earlier choices, and all
// else just as it arrived.
pub spec fn Job.goes_straight_on(self, bike: Bike, spare: Frozen<Part>) -> Bool {
  every component in @broken { component <= @current }
    and spare.kind == bike.fitted.parts[@current].kind
    and repair.needs_nothing_else(bike, @parts.with_item_at(@current, spare))
}

pub fn Job.new(bike: Bike, broken: [Size]) -> Job {
  require broken.all(component => component < bike.components.size)

  current = broken.min() else panic("something is broken")
  Job { broken: copy broken, current, parts: bike.fitted.parts }
}

// The components whose spares have been chosen.
pub fn Job.earlier(self) -> List<Size> { @broken.filter(component => component < @current) }

// The components whose spares are still to be chosen after the current one's.
pub fn Job.later(self) -> List<Size> { @broken.filter(component => component > @current) }

pub fn Job.is_last(self) -> Bool { @broken.all(component => component <= @current) }

// Returns the job once this spare has been chosen for a component that isn't the last.
pub fn Job.choosing(self, spare: Frozen<Part>) -> Job {
  claim identical(result.broken, @broken)
    and identical(result.parts[..], @parts.with_item_at(@current, spare))

  // No component is skipped.
  claim @broken.has(result.current) and result.current > @current
  claim every component in @broken { component <= @current or component >= result.current }

  current = @later().min() else panic("there's a later component")
  Job { broken: @broken, current, parts: swapped(@parts, @current, spare) }
}

pub fn swapped(parts: [Frozen<Part>], component: Size, spare: Frozen<Part>) -> List<Frozen<Part>> {
  claim component < parts.size and identical(result[..], parts.with_item_at(component, spare))

  var changed = copy parts
  changed[component] = spare
  changed
}
