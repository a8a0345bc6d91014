// The repairs that are kept for one walk round the bins.
import ./offer { Offer }
import ./rules { Pick }
import ./stock { Stock }

// An offer that was chosen, and the components that it was chosen for.
pub data Repair { offer: Offer, broken: List<Size> }

// Has a place for each bike, in the order of the list of bikes.
pub type Kept = List<Frozen<Repair>?>

// Lists all that the repairs take from stock. Something that's used twice is listed twice.
pub fn picks(kept: Kept) -> List<Pick> {
  var found = List<Pick>()
  for each in kept {
    if each is some(repair) { found += rules.picks(repair.offer.build) }
  }

  found
}

// Returns what the other bikes leave for this one. Its own repair would be replaced by a new one.
pub fn left_for(bike_at: Size, stock: Stock, kept: Kept) -> Stock {
  var others = copy kept
  others[bike_at] = none
  stock.without(picks(others).map(pick => pick.name))
}
