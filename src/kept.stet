// The repairs that are kept for one walk round the bins. They all draw on the same stock.
import ./offer { Offer }
import ./parts { Shelf }
import ./repair
import ./rules { Pick }
import ./soundness
import ./stock { Stock }

// An offer that was chosen, and the components that it was chosen for.
pub data KeptRepair { offer: Offer, broken: List<Size> }

// Has a place for each bike, in the order of the list of bikes.
pub type Kept = List<Frozen<KeptRepair>?>

// Lists all that the repairs take from stock. Something that's used twice is listed twice.
pub fn picks(kept: Kept) -> List<Pick> {
  claim every name: Text {
    result.count(each => each.name == name) == times_taken(kept, name)
  }

  claim every each in result { takes(kept, each.name, each.shelf) }
  claim result.sum(each => each.shelf.price.units) == price(kept)

  var found = List<Pick>()
  for each in kept {
    if each is some(chosen) { found += rules.picks(chosen.offer.build) }
  }

  found
}

// Returns what the other bikes leave for this one. Its own repair would be replaced by a new one.
pub fn left_for(bike_at: Size, stock: Stock, kept: Kept) -> Stock {
  claim is_left_for(result, bike_at, stock, kept)

  var others = copy kept
  others[bike_at] = none
  stock.without(picks(others).map(pick => pick.name))
}

pub spec fn is_left_for(
  left: Stock,
  bike_at: Int,
  stock: Stock,
  kept: [Frozen<KeptRepair>?],
) -> Bool {
  0 <= bike_at < kept.size
    and left.is_left_of(
      stock,
      name => times_taken(kept, name) - times_taken_by(kept[bike_at], name),
    )
}

// Together, the repairs take no more than the stock holds, from its own bins and at its own prices.
pub spec fn is_within(kept: [Frozen<KeptRepair>?], stock: Stock) -> Bool {
  every name: Text {
    every shelf: Shelf {
      if repair.is_listed(stock, name, shelf) { times_taken(kept, name) <= shelf.quantity }
    }
  }
    and every name: Text {
      every shelf: Shelf {
        if takes(kept, name, shelf) { repair.is_listed_in_any_quantity(stock, name, shelf) }
      }
    }
}

// A repair from what the others leave can be kept with theirs.
pub proof fn keeping_stays_within(
  chosen: Frozen<KeptRepair>,
  left: Stock,
  bike_at: Int,
  stock: Stock,
  kept: [Frozen<KeptRepair>?],
) {
  require is_within(kept, stock), is_left_for(left, bike_at, stock, kept)
  require repair.is_repair(chosen.offer.bike, left, chosen.broken, chosen.offer.build)
  claim is_within(kept.with_item_at(bike_at, chosen), stock)

  build = chosen.offer.build
  prove every name: Text {
    times_taken(kept.with_item_at(bike_at, chosen), name)
      == times_taken(kept, name)
        - times_taken_by(kept[bike_at], name)
        + soundness.times_taken(build, name)
  }

  prove every name: Text {
    every shelf: Shelf {
      if repair.is_listed(left, name, shelf) {
        soundness.times_taken(build, name) <= shelf.quantity
      }
    }
  }

  prove every name: Text {
    every shelf: Shelf {
      if soundness.takes(build, name, shelf) { repair.is_listed(left, name, shelf) }
    }
  }
}

pub spec fn times_taken(kept: [Frozen<KeptRepair>?], name: Str) -> Int {
  kept.sum(each => times_taken_by(each, name))
}

spec fn times_taken_by(place: Frozen<KeptRepair>?, name: Str) -> Int {
  if place is some(chosen) { soundness.times_taken(chosen.offer.build, name) } else { 0 }
}

pub spec fn takes(kept: [Frozen<KeptRepair>?], name: Str, shelf: Shelf) -> Bool {
  any each in kept {
    each is some(chosen) and soundness.takes(chosen.offer.build, name, shelf)
  }
}

// What all the repairs cost, in cents.
pub spec fn price(kept: [Frozen<KeptRepair>?]) -> Int {
  kept.sum(each => if each is some(chosen) { soundness.price(chosen.offer.build) } else { 0 })
}
