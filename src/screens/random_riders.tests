// Keeps, replaces and drops repairs by keys in a random workshop, and compares what's read with
// what the stock has left.
import random { Rng }
import ../bike { Bike, Build }
import ../fixtures { searched }
import ../job { Job }
import ../keys { down, escape, home, right }
import ../reading
import ../search
import ../stock { Stock }
import ../worlds { Shape }
import ./checks { check_list, check_slip, listing, slip_title }
import ./mechanic { Mechanic }

// A repair that was kept by keys.
data Choice { title: Text, build: Build }

// From the list of bikes, tries a random repair and comes back. Returns it if there was one to
// keep. Each list has to be what a workshop would show if it had only what's `available`.
fn Mechanic.keep_any(
  edit self,
  edit rng: Rng,
  bike_at: Size,
  available: Stock,
  edit met: Map<Text, Int>,
) -> Choice? {
  (bike, stock) = (@app.bikes[bike_at], @app.stock)
  broken = Set.of(List.filled_by(2, _ => Size(rng.below(bike.components.size)))).keys().sorted()
  var job = Job.new(bike, broken), shown = @open_spares(bike_at, broken)
  is_missing = broken.size > 1 and broken.any(at => {
    stock.parts.all(part => part.kind != bike.fitted.parts[at].kind or part.shelf?.quantity == 0)
  })

  expect (@app.screen is :components) == is_missing
  while @app.screen is :spares {
    findings = search.find(bike, available, job, loaded: stock)
    check_list(shown, findings, bike, job, stock)
    if listing(findings) != listing(searched(bike, stock, job)) { met.increment("a shortage") }

    found = rng.choice(findings.replacements) else break
    shown = @choose(found.part.name)
    if job.is_last() {
      way = rng.below(found.ways.size)
      @type_keys("{right.repeat(way)}k")
      return Choice { title: slip_title(bike, broken), build: found.ways[way].build }
    }

    job = job.choosing(found.part)
  }

  while @app.screen is not :bikes { @type_keys(escape) }
  none
}

fn check_slips(mechanic: Mechanic, chosen: [Choice], edit met: Map<Text, Int>) {
  together = reading.all_items(chosen.map(each => each.build))
  var slips = chosen.map(each => (each.title, reading.items(each.build)))
  if chosen.size > 1 { slips.push(("All bikes", together)) }
  if together.size < chosen.sum(each => reading.items(each.build).size) {
    met.increment("an item for two bikes")
  }

  var lines = mechanic.would_print() + [""]
  for (title, items) in slips {
    check_slip(lines[..items.size + 4], title, items)
    expect lines[items.size + 4] == ""
    lines.remove_range(0, items.size + 5)
  }

  expect lines.is_empty()

  // Nobody is sent to a bin for more than it holds.
  stock = mechanic.app.stock
  shelves = stock.parts.map(part => (part.name, part.shelf))
    + stock.adapters.map(each => (each.name, each.shelf))
  for item in together {
    expect shelves.any(((name, held)) => {
      name == item.name and held is some(it) and it.bin == item.bin and item.count <= it.quantity
    })
  }
}

// Keeps, replaces and drops repairs for three bikes, two of which want the same things.
fn serve_riders(shape: Shape, seed: u64, edit met: Map<Text, Int>) {
  (first, stock, _) = worlds.crash(shape, seed)
  loaded = [first, worlds.workshop(shape, seed +% 1).0, Bike { ..first, name: "Twin" }]
  var mechanic = Mechanic.new(stock, loaded)
  var rng = random.new(seed), chosen: List<Choice?> = [none, none, none]
  for _ in 0..12 {
    at = rng.below(loaded.size)
    others = (chosen[..at] + chosen[at + 1..]).filter_map(each => each?.build)
    if rng.chance(0.15) {
      mechanic.type_keys("{home}{down.repeat(at)}d")
      if chosen[at] is not none { met.increment("dropped") }
      chosen[at] = none
    } else if mechanic.keep_any(edit rng, at, reading.stock_after(stock, others), edit met)
        is some(choice) {
      if chosen[at] is not none { met.increment("replaced") }
      chosen[at] = choice
    }

    expect mechanic.lines() == List.filled_by(loaded.size, n => match chosen[n] {
      some(choice) => "{loaded[n].name} kept {reading.total(choice.build)}"
      none => "{loaded[n].name}"
    })

    made = chosen.filter_map(each => each)
    if not made.is_empty() { check_slips(mechanic, made, edit met) }
  }
}

test "whatever is kept, replaced or dropped, the lists, rows and slips agree with the stock" (
  shape: Shape,
  seed: u64,
) {
  set_time_limit(120s)
  var met = Map<Text, Int>()
  serve_riders(shape, seed, edit met)
}

test "the same holds for fixed groups of riders, who often want the same things" {
  set_time_limit(120s)
  var met = Map<Text, Int>()
  shape = each(Shape.all)
  for seed in 0..40 { serve_riders(shape, u64(seed), edit met) }
  expect met.size == 4 and met.all((_, count) => count >= 5)
}
