// What a repair may be made of, in terms for claims. None of this runs. src/soundness.stet trusts
// the shelves that a build carries, and this ties them to the stock and the bike that were loaded.
import ./bike { Bike, Stack }
import ./parts { Adapter }
import ./stock { Stock }

pub spec fn adapters_are_accounted_for(bike: Bike, stock: Stock, stacks: [Stack]) -> Bool {
  stacks.size == bike.fitted.stacks.size
    and every at, stack in stacks { is_accounted_for(stack, bike.fitted.stacks[at], stock) }
}

// Each adapter is the stock's, shelf and all, or else the rider had that many on this connection.
pub spec fn is_accounted_for(stack: Stack, fitted: Stack, stock: Stock) -> Bool {
  every adapter in stack {
    if adapter.shelf is none {
      copies(stack, adapter) <= copies(fitted, adapter)
    } else {
      any spare in stock.adapters { identical(spare, adapter) }
    }
  }
}

pub spec fn copies(stack: [Frozen<Adapter>], adapter: Frozen<Adapter>) -> Int {
  stack.count(each => identical(each, adapter))
}
