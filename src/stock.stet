// The workshop's spares, and the file that lists them.
import format { Flat }
import json { Json }
import ./parts { Adapter, Name, Part, Shelf }

pub type Stock {
  pub readonly parts: List<Frozen<Part>>,
  pub readonly adapters: List<Frozen<Adapter>>,
}
  // Everything here has a shelf, or it would be free and without limit.
  claim every part in @parts { part.shelf is not none }
  claim every adapter in @adapters { adapter.shelf is not none }

  // A name stands for one item, so counting by name counts what comes off one shelf.
  claim every i, a in @parts {
    every j, b in @parts { i == j or a.name != b.name }
  }
  claim every i, a in @adapters {
    every j, b in @adapters { i == j or a.name != b.name }
  }
  claim every part in @parts {
    every adapter in @adapters { part.name != adapter.name }
  }

pub data ListedTwice { name: Text }

pub ListedTwice is Shown {
  fn text(self) -> LogLine { "{@name} is listed twice" }
}

data StockFile is Json { parts: List<PartEntry>, adapters: List<AdapterEntry> = [] }
data PartEntry { part: Flat<Part>, shelf: Flat<Shelf> }
data AdapterEntry { adapter: Flat<Adapter>, shelf: Flat<Shelf> }

// Reads a stock file. Unknown fields are refused, since a misspelled "limits" would drop a limit.
pub fn Stock.read(source: [u8]) -> Stock {
  file = json.decode_strict<StockFile>(source)
  Stock.of(
    file.parts.map(entry => (entry.part.value, entry.shelf.value)),
    file.adapters.map(entry => (entry.adapter.value, entry.shelf.value)),
  )
}

pub fn Stock.of(spares: [(Part, Shelf)], adapters: [(Adapter, Shelf)]) -> Stock {
  // Each entry is kept as it's listed, with its own shelf.
  claim if succeeds {
    result.parts.size == spares.size and every at, entry in spares {
      identical(result.parts[at].value, Part { ..entry.0, shelf: entry.1 })
    }
  }

  claim if succeeds {
    result.adapters.size == adapters.size and every at, entry in adapters {
      identical(result.adapters[at].value, Adapter { ..entry.0, shelf: entry.1 })
    }
  }

  names = spares.map(((part, _)) => part.name) + adapters.map(((adapter, _)) => adapter.name)
  if first_repeat(names) is some(name) { fail ListedTwice { name } }

  Stock {
    parts: spares.map(((part, shelf)) => Frozen.of(Part { ..part, shelf })),
    adapters: adapters.map(((adapter, shelf)) => Frozen.of(Adapter { ..adapter, shelf })),
  }
}

// These two are for the stock as it was loaded. This one returns the parts' names.
pub fn Stock.sold_out(self) -> Set<Text> {
  claim every name: Text { result.has(name) == @is_sold_out(name) }

  var names = Set<Text>()
  for part in @parts {
    if part.has_none_left() { names.add(part.name) }
  }

  names
}

pub fn Stock.has_any(self, kind: Str) -> Bool {
  @parts.any(part => part.kind == kind and not part.has_none_left())
}

pub spec fn Stock.is_sold_out(self, name: Str) -> Bool {
  any part in @parts {
    part.name == name and part.shelf is some(shelf) and shelf.quantity == 0
  }
}

// This stock has none of any part that the loaded one was sold out of.
pub spec fn Stock.lacks_all_sold_out_in(self, loaded: Stock) -> Bool {
  every part in @parts {
    if loaded.is_sold_out(part.name) { part.shelf?.quantity == 0 }
  }
}

// Returns what would be left once these are fetched. `taken` has a name for each one.
pub fn Stock.without(self, taken: [Text]) -> Stock {
  claim result.is_left_of(self, name => taken.count(each => each == name))

  Stock {
    parts: @parts.map(part => {
      if not taken.has(part.name) { return part }
      Frozen.of(Part { ..part.value, shelf: reduced(part.shelf, part.name, taken) })
    }),
    adapters: @adapters.map(adapter => {
      if not taken.has(adapter.name) { return adapter }
      Frozen.of(Adapter { ..adapter.value, shelf: reduced(adapter.shelf, adapter.name, taken) })
    }),
  }
}

// This is the other stock, with fewer of each item by as many as are taken, and no other change.
pub spec fn Stock.is_left_of(self, stock: Stock, taken: fn(Text) -> Int) -> Bool {
  @parts.size == stock.parts.size
    and @adapters.size == stock.adapters.size
    and every at, part in stock.parts {
      identical(Part { ..@parts[at].value, shelf: part.shelf }, part.value)
        and has_fewer(@parts[at].shelf, part.shelf, taken(part.name))
    }
    and every at, adapter in stock.adapters {
      identical(Adapter { ..@adapters[at].value, shelf: adapter.shelf }, adapter.value)
        and has_fewer(@adapters[at].shelf, adapter.shelf, taken(adapter.name))
    }
}

spec fn has_fewer(after: Shelf?, before: Shelf?, taken: Int) -> Bool {
  after is some(left)
    and before is some(full)
    and left.bin == full.bin
    and left.price == full.price
    and left.quantity == full.quantity - taken
}

fn reduced(shelf: Shelf?, name: Str, taken: [Text]) -> Shelf {
  full = shelf else panic("all that's in stock has a shelf")
  Shelf { ..full, quantity: full.quantity - taken.count(each => each == name) }
}

fn first_repeat(names: [Name]) -> Text? {
  claim (result is none) == every i, a in names {
    every j, b in names { i == j or a != b }
  }

  var seen = Set<Text>()
  for at, name in names {
    invariant every each: Text {
      seen.has(each) == any i in 0..at { names[i] == each }
    }

    invariant every i in 0..at {
      every j in 0..at { i == j or names[i] != names[j] }
    }

    if seen.has(name) { return name }
    seen.add(name)
  }

  none
}
