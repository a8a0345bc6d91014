// A combination that may be shown to a rider. The only way to get one is through the rules.
import ./bike { Bike, Build }
import ./parts { Money }
import ./rules

pub type Offer { pub readonly bike: Frozen<Bike>, pub readonly build: Build }

// What a build takes from stock. The lower price is better, and then the fewer items.
pub data Cost is Ordered { price: Money, items: Int }

// Fails with the build's first fault.
pub fn Offer.check(bike: Frozen<Bike>, build: Build) -> Offer {
  require bike.has_shape_of(build)

  if rules.first_fault(bike, build) is some(fault) { fail fault }
  Offer { bike, build }
}

pub fn Offer.cost(self) -> Cost { Cost.of(@build) }

pub fn Cost.of(build: Build) -> Cost {
  picks = rules.picks(build)
  Cost { price: picks.sum(pick => pick.shelf.price), items: picks.size }
}
