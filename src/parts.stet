// What parts and adapters are: where they mount, what they measure and what they put up with.
import json { Json }

// Prices and measures stop at a billion only so that their totals can't overflow.
pub type Money = Decimal(2)
pub type Price = Money where 0 <= it <= 1_000_000_000
pub type Amount = Decimal(3)
pub type Measure = Amount where -1_000_000_000 <= it <= 1_000_000_000

// An adapter never takes anything off a measure, so it can't bring a part back within a limit.
pub type Addition = Amount where 0 <= it <= 1_000_000_000

// Names are shown and printed as they are, so none may hold an escape or a line break.
pub type Name = Text where is_name(it), "can't be blank or have control characters"

// Where a spare is kept, what one costs and how many there are.
pub data Shelf { bin: Name, price: Price, quantity: Size }

// The range that a measure has to be in. Both ends are allowed.
pub data Limit { measure: Name, min: Measure? = none, max: Measure? = none }
  where is_range(min, max), "needs a min or a max, and the min can't be above the max"

// A mounting point. Its limits are on the part at the other end of the connection.
pub data Mount { standards: List<Name>, limits: List<Limit> = [] }
  where not standards.is_empty(), "needs a standard"

pub data Part {
  name: Name,
  // Only a part of the same kind can replace this one.
  kind: Name,
  // The points that it's mounted by, which all have to be connected.
  fits: Map<Text, Mount> = Map(),
  // The points that it has for other parts, which may go unused.
  offers: Map<Text, Mount> = Map(),
  measures: Map<Text, Measure> = Map(),
  // None for a part that came with the bike.
  shelf: Shelf? = none,
}

pub data Adapter {
  name: Name,
  // A 31.8 mm seatpost shim is no use on a 31.8 mm handlebar, so an adapter is for one point.
  point: Name,
  fits: Name,
  offers: Name,
  // The adapters that this one may sit directly on.
  stacks_on: List<Name> = [],
  // What it adds to the measures of the part that it carries, and its limits on that part.
  adds: Map<Text, Addition> = Map(),
  limits: List<Limit> = [],
  // None for an adapter that came with the bike.
  shelf: Shelf? = none,
}

pub Shelf is Json
pub Limit is Json
pub Part is Json { skip shelf }
pub Adapter is Json { skip shelf }

// In the stock as it was loaded, such a part is sold out. In what's left for one bike, it may
// instead be all kept for others.
pub fn Part.has_none_left(self) -> Bool { @shelf?.quantity == 0 }

pub fn Adapter.addition(self, measure: Str) -> Addition { @adds.get(measure) else 0 }

// Returns the adapter with the other's limits after its own, and the larger of what the two add.
pub fn Adapter.held_to(self, other: Adapter) -> Adapter {
  claim result.is_held_to(self, other)

  var adds = copy @adds
  for measure, amount in other.adds {
    invariant every each: Text {
      adds.get(each)
        == if other.adds.has(each) and not _rest.has(each) {
          some(max(@addition(each), other.addition(each)))
        } else {
          @adds.get(each)
        }
    }

    adds[measure] = max(@addition(measure), amount)
  }

  Adapter { ..self, adds, limits: @limits + other.limits }
}

pub spec fn Adapter.is_held_to(self, own: Adapter, other: Adapter) -> Bool {
  identical(Adapter { ..self, adds: own.adds, limits: own.limits }, own)
    and @limits == own.limits + other.limits
    and every measure: Text {
      @adds.has(measure) == (own.adds.has(measure) or other.adds.has(measure))
        and @addition(measure) == max(own.addition(measure), other.addition(measure))
    }
}

pub fn added_by(stack: [Frozen<Adapter>], measure: Str) -> Amount {
  stack.sum(adapter => adapter.addition(measure))
}

pub fn price_text(price: Money) -> Text { price.text().with_commas() }

fn is_name(text: Str) -> Bool {
  not text.is_blank() and not text.chars.any(char => char.is_unsafe_to_print())
}

fn is_range(min: Measure?, max: Measure?) -> Bool {
  match (min, max) {
    (none, none) => false
    (some(low), some(high)) => low <= high
    else => true
  }
}
