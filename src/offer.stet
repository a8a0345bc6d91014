// A combination that may be shown to a rider. The only way to get one is through the rules.
// src/rest.stet has them judge part of a bike too, but lets no Offer for that out.
import ./bike { Bike, Build }
import ./parts { Money }
import ./repair
import ./rules
import ./soundness

pub type Offer { pub readonly bike: Frozen<Bike>, pub readonly build: Build }
  claim soundness.is_sound(@bike, @build)

// What a build takes from stock. The lower price is better, and then the fewer items.
pub data Cost is Ordered { price: Money, items: Int }

// Fails with the build's first fault.
pub fn Offer.check(bike: Frozen<Bike>, build: Build) -> Offer {
  require bike.has_shape_of(build)
  claim succeeds == soundness.is_sound(bike, build)
  claim if succeeds {
    identical(result.bike, bike) and identical(result.build, build)
  }

  if rules.first_fault(bike, build) is some(fault) { fail fault }
  Offer { bike, build }
}

pub fn Offer.cost(self) -> Cost {
  claim result.price.units == soundness.price(@build)

  Cost.of(@build)
}

// Adapters that the rider brought don't count.
pub fn Offer.takes_adapters(self) -> Bool {
  claim result == repair.has_new_adapter(@build)

  @build.stacks.any(stack => stack.any(adapter => adapter.shelf is not none))
}

pub fn Cost.of(build: Build) -> Cost {
  picks = rules.picks(build)
  Cost { price: picks.sum(pick => pick.shelf.price), items: picks.size }
}

// Whatever the adapters are, the part itself is within each of the bike's limits.
pub proof fn no_adapter_lifts_a_limit(offer: Offer) {
  claim every stated in offer.bike.limits {
    offer.build.parts[stated.component].measures.get(stated.limit.measure) is some(amount)
      and (stated.limit.min else amount) <= amount <= (stated.limit.max else amount)
  }
}
