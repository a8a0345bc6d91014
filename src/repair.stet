// What a repair may be made of, in terms for claims. None of this runs. src/soundness.stet trusts
// the shelves that a build carries, and this ties them to the stock and the bike that were loaded.
import ./bike { Bike, Build, Stack }
import ./parts { Adapter, Part, Shelf }
import ./soundness
import ./stock { Stock }

// Each broken part is replaced, and so is one other at most. All the rest came with the bike.
pub spec fn is_repair(bike: Bike, stock: Stock, broken: [Size], build: Build) -> Bool {
  fitted = bike.fitted.parts
  build.parts.size == fitted.size
    and every at in broken {
      at < fitted.size and is_spare_for(build.parts[at], fitted[at], stock)
    }
    and every at, part in build.parts {
      identical(part, fitted[at]) or is_spare_for(part, fitted[at], stock)
    }
    and every a in 0..fitted.size {
      every b in 0..fitted.size {
        if is_second_part(build, broken, a) and is_second_part(build, broken, b) { a == b }
      }
    }
    and adapters_are_accounted_for(bike, stock, build.stacks)
}

// The part is the stock's, shelf and all, and is of the same kind as the one that it replaces.
pub spec fn is_spare_for(part: Frozen<Part>, fitted: Part, stock: Stock) -> Bool {
  part.kind == fitted.kind and any spare in stock.parts { identical(spare, part) }
}

pub spec fn is_second_part(build: Build, broken: [Size], component: Int) -> Bool {
  not broken.has(component) and build.parts[component].shelf is not none
}

pub spec fn has_second_part(build: Build, broken: [Size]) -> Bool {
  any component in 0..build.parts.size { is_second_part(build, broken, component) }
}

pub spec fn has_new_adapter(build: Build) -> Bool {
  any stack in build.stacks {
    any adapter in stack { adapter.shelf is not none }
  }
}

// The bike is sound with these parts, and its adapters just as it arrived.
pub spec fn needs_nothing_else(bike: Bike, parts: [Frozen<Part>]) -> Bool {
  soundness.is_sound(bike, Build { parts, stacks: bike.fitted.stacks })
}

pub spec fn adapters_are_accounted_for(bike: Bike, stock: Stock, stacks: [Stack]) -> Bool {
  stacks.size == bike.fitted.stacks.size
    and every at, stack in stacks { is_accounted_for(stack, bike.fitted.stacks[at], stock) }
}

// Each adapter is the stock's, shelf and all, or else the rider had that many on this connection.
pub spec fn is_accounted_for(stack: Stack, fitted: Stack, stock: Stock) -> Bool {
  every adapter in stack {
    if adapter.shelf is none {
      copies(stack, adapter) <= copies(fitted, adapter)
    } else {
      any spare in stock.adapters { identical(spare, adapter) }
    }
  }
}

// No adapter of the rider's leaves out a limit or an addition of the stock's adapter of that name.
pub spec fn heeds_the_stock(stacks: [Stack], stock: Stock) -> Bool {
  every stack in stacks {
    every adapter in stack {
      every listed in stock.adapters {
        if adapter.shelf is none and adapter.name == listed.name { is_as_strict(adapter, listed) }
      }
    }
  }
}

spec fn is_as_strict(adapter: Adapter, other: Adapter) -> Bool {
  every limit in other.limits { adapter.limits.has(limit) }
    and every measure, amount in other.adds {
      adapter.adds.get(measure) is some(added) and added >= amount
    }
}

pub spec fn copies(stack: [Frozen<Adapter>], adapter: Frozen<Adapter>) -> Int {
  stack.count(each => identical(each, adapter))
}

// The stock has an item of this name, with this bin, price and quantity.
pub spec fn is_listed(stock: Stock, name: Str, shelf: Shelf) -> Bool {
  any part in stock.parts { part.name == name and part.shelf == shelf }
    or any adapter in stock.adapters { adapter.name == name and adapter.shelf == shelf }
}

// The same, whatever the quantity.
pub spec fn is_listed_in_any_quantity(stock: Stock, name: Str, shelf: Shelf) -> Bool {
  any part in stock.parts { part.name == name and has_bin_and_price(part.shelf, shelf) }
    or any adapter in stock.adapters {
      adapter.name == name and has_bin_and_price(adapter.shelf, shelf)
    }
}

spec fn has_bin_and_price(listed: Shelf?, shelf: Shelf) -> Bool {
  listed is some(found) and found.bin == shelf.bin and found.price == shelf.price
}
