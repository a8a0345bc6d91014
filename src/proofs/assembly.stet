// Why a stack that's picked from a connection's choices only has what the rider or the stock has.
part of assembly

// The choices are the rider's adapters, and then some of the stock's.
spec fn are_choices(choices: Stack, fitted: Stack, stock: Stock) -> Bool {
  fitted.size <= choices.size
    and every at in 0..fitted.size { identical(choices[at], fitted[at]) }
    and every at in fitted.size..choices.size {
      any spare in stock.adapters { identical(spare, choices[at]) }
    }
}

spec fn is_picked(stack: Stack, positions: [Size], choices: Stack) -> Bool {
  stacks.is_selection(positions, choices.size)
    and stack.size == positions.size
    and every level, adapter in stack { identical(adapter, choices[positions[level]]) }
}

proof fn picks_are_accounted_for(
  stack: Stack,
  positions: [Size],
  choices: Stack,
  fitted: Stack,
  stock: Stock,
) {
  require is_picked(stack, positions, choices), are_choices(choices, fitted, stock)
  require every adapter in fitted { adapter.shelf is none }
  claim repair.is_accounted_for(stack, fitted, stock)

  prove every adapter in stack {
    if adapter.shelf is none {
      repair.copies(stack, adapter) <= repair.copies(fitted, adapter)
    }
  } by {
    no_more_copies(stack, positions, fitted, adapter)
  }
}

// If each copy on the stack has a place of its own in `source`, that has at least as many.
proof fn no_more_copies(
  stack: [Frozen<Adapter>],
  places: [Size],
  source: [Frozen<Adapter>],
  adapter: Frozen<Adapter>,
) {
  require stack.size == places.size
  require every i, a in places {
    every j, b in places { i == j or a != b }
  }

  require every level, each in stack {
    if identical(each, adapter) {
      places[level] < source.size and identical(source[places[level]], adapter)
    }
  }

  claim repair.copies(stack, adapter) <= repair.copies(source, adapter)
  decreases stack.size

  if stack.size == 0 { return }
  top = stack.size - 1
  if not identical(stack[top], adapter) {
    no_more_copies(stack[..top], places[..top], source, adapter)
    return
  }

  place = places[top]
  rest = places[..top].map(each => if each > place { each - 1 } else { each })
  no_more_copies(stack[..top], rest, source.without(place), adapter)
}
