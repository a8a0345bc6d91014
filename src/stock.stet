// The workshop's spares, and the file that lists them.
import format { Flat }
import json { Json }
import ./parts { Adapter, Part, Shelf }

// Everything here has a shelf, and a name that nothing else here has.
pub type Stock {
  pub readonly parts: List<Frozen<Part>>,
  pub readonly adapters: List<Frozen<Adapter>>,
}

pub data ListedTwice { name: Text }

pub ListedTwice is Shown {
  fn text(self) -> LogLine { "{@name} is listed twice" }
}

data StockFile is Json { parts: List<PartEntry>, adapters: List<AdapterEntry> = [] }
data PartEntry { part: Flat<Part>, shelf: Flat<Shelf> }
data AdapterEntry { adapter: Flat<Adapter>, shelf: Flat<Shelf> }

// Reads a stock file. Unknown fields are refused, since a misspelled "limits" would drop a limit.
pub fn Stock.read(source: [u8]) -> Stock {
  file = json.decode_strict<StockFile>(source)
  Stock.of(
    file.parts.map(entry => (entry.part.value, entry.shelf.value)),
    file.adapters.map(entry => (entry.adapter.value, entry.shelf.value)),
  )
}

pub fn Stock.of(spares: [(Part, Shelf)], adapters: [(Adapter, Shelf)]) -> Stock {
  var seen = Set<Text>()
  for name in spares.map(((part, _)) => part.name) + adapters.map(((adapter, _)) => adapter.name) {
    if seen.has(name) { fail ListedTwice { name } }
    seen.add(name)
  }

  Stock {
    parts: spares.map(((part, shelf)) => Frozen.of(Part { ..part, shelf })),
    adapters: adapters.map(((adapter, shelf)) => Frozen.of(Adapter { ..adapter, shelf })),
  }
}
