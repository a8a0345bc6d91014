// Opens every repair in a random workshop by keys, and compares what's read with what the search
// found.
import ../bike { Bike, Build }
import ../fixtures { searched }
import ../job { Job }
import ../keys { down, enter, escape, right }
import ../model
import ../parts { Part }
import ../reading
import ../search { Replacement }
import ../worlds { Shape }
import ./checks { check_list, check_notes, check_offer, check_slip, slip_title }
import ./mechanic { Mechanic }

// Reads the list that's shown and all that it leads to, and comes back to it each time by Esc.
// `chosen` has the spares that were chosen by keys, and `met` counts the kinds of way that it
// opens.
fn Mechanic.read_lists(
  edit self,
  bike: Bike,
  job: Job,
  chosen: [Frozen<Part>],
  edit met: Map<Text, Int>,
) {
  stock = @app.stock
  findings = searched(bike, stock, job)
  shown = @lines()
  check_list(shown, findings, bike, job, stock)
  if job.broken.size > 1 { check_progress(shown, bike, job.broken, chosen) }

  for found in findings.replacements.sorted_by(each => Int(each.group)) {
    check_notes(shown, bike, found.ways[0].build, job)
    @type_keys(enter)
    spares = chosen + [found.part]
    if spares.size == job.broken.size {
      expect found.ways.all(way => job.broken.map(at => way.build.parts[at]) == spares)
      @read_ways(bike, job.broken, found, edit met)
    } else {
      @read_lists(bike, job.choosing(found.part), spares, edit met)
    }

    expect @press(escape) == shown and @highlighted().trim().starts_with("{found.part.name} ")
    @type_keys(down)
  }
}

fn check_progress(shown: [Text], bike: Bike, broken: [Size], chosen: [Frozen<Part>]) {
  expect shown[0] == "Part {chosen.size + 1} of {broken.size}"
  for at, spare in chosen {
    expect shown[at + 1] == "Chosen: {spare.name} for the {bike.components[broken[at]]}."
  }
}

// Reads each way of the repair that's open, and its slip.
fn Mechanic.read_ways(
  edit self,
  bike: Bike,
  broken: [Size],
  found: Replacement,
  edit met: Map<Text, Int>,
) {
  for at, way in found.ways {
    if at > 0 { @type_keys(right) }
    items = reading.items(way.build)
    check_offer(@lines(), bike, way.build, broken)
    check_slip(@would_print(), slip_title(bike, broken), items)

    met.increment("a way")
    if at > 0 { met.increment("another way") }
    if items.any(item => item.count > 1) { met.increment("two of an item") }
    if reading.work(bike, way.build, broken).any(each => each.starts_with("Take off")) {
      met.increment("an adapter off")
    }
  }
}

// Reads the spares for each component of two bikes, one component at a time.
fn read_workshop(shape: Shape, seed: u64, edit met: Map<Text, Int>) {
  (first, stock) = worlds.workshop(shape, seed)
  loaded = [first, worlds.workshop(shape, seed +% 1).0]
  var mechanic = Mechanic.new(stock, loaded)
  for bike in loaded.map(each => model.in_full(each, stock)) {
    mechanic.type_keys(enter)
    for broken in 0..bike.components.size {
      mechanic.type_keys(enter)
      mechanic.read_lists(bike, Job.new(bike, [broken]), [], edit met)
      _ = mechanic.press_each([escape, down])
    }

    _ = mechanic.press_each([escape, down])
  }
}

// Marks several components of one bike, and reads their spares.
fn read_crash(shape: Shape, seed: u64, edit met: Map<Text, Int>) {
  (bike, stock, broken) = worlds.crash(shape, seed)
  var mechanic = Mechanic.new(stock, [bike], size: (240, 80))
  marked = mechanic.mark(broken.reversed())
  shown = mechanic.press(enter)
  for component in broken {
    kind = bike.fitted.parts[component].kind
    if not stock.parts.any(part => part.kind == kind and part.shelf?.quantity != 0) {
      expect shown.filter(line => line != "The stock has no {kind}.") == marked and shown != marked
      return
    }
  }

  mechanic.read_lists(model.in_full(bike, stock), Job.new(bike, broken), [], edit met)
  expect mechanic.press(escape) == marked
}

test "every screen and slip says just what the search found" (shape: Shape, seed: u64) {
  var met = Map<Text, Int>()
  read_workshop(shape, seed, edit met)
}

test "the same holds in fixed workshops, which have the rarer kinds of offer" {
  set_time_limit(120s)
  var met = Map<Text, Int>()
  for seed in 0..40 {
    for shape in Shape.all { read_workshop(shape, u64(2 * seed), edit met) }
  }

  expect met.size == 4 and met.all((_, count) => count >= 5)
}

test "after any choices, every screen and slip says just what the search found" (
  shape: Shape,
  seed: u64,
) {
  set_time_limit(120s)
  var met = Map<Text, Int>()
  read_crash(shape, seed, edit met)
}

test "the same holds in fixed crashes, where many repairs are opened" {
  set_time_limit(120s)
  var met = Map<Text, Int>()
  shape = each(Shape.all)
  for seed in 0..40 { read_crash(shape, u64(seed), edit met) }
  expect met["a way"] >= 50
}
