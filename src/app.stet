// Where the mechanic is, and how they move about. This module knows nothing about the terminal.
import ./bike { Bike }
import ./job { Job }
import ./kept { Kept, KeptRepair }
import ./offer { Offer }
import ./parts { Part }
import ./pick_list
import ./repair
import ./search { Findings, Group, Replacement, RuledOut }
import ./stock { Stock }

pub type Screen = bikes | components | spares | offer

const max_marks = 4

// Why the last key among the components did nothing.
pub type Notice = too_many_marks | none_in_stock(kind: Text)

// A line of the list of spares. A heading with no group is over those that are ruled out.
pub type Row = heading(group: Group?, count: Size) | fits(Replacement) | ruled_out(RuledOut)

// The spares for the job's current component. `rows` is empty if there are none of its kind.
pub data SpareList { job: Job, rows: Frozen<List<Row>>, row_at: Size = 0 }

spec fn SpareList.is_for(self, bike: Frozen<Bike>, stock: Stock, broken: [Size]) -> Bool {
  @job.broken == broken and @job.is_for(bike, stock) and every row in @rows.value {
    if row is :fits(found) { found.is_for(bike, stock, @job) }
  }
}

// These parts have the spare that's selected on the list.
spec fn SpareList.is_followed_by(self, parts: [Frozen<Part>]) -> Bool {
  @rows.value.get(@row_at) is some(:fits(found))
    and @job.current < parts.size
    and identical(parts[@job.current], found.part)
}

// The state is copied for each key, so whatever is large is Frozen.
pub type App {
  pub readonly stock: Frozen<Stock>,
  pub readonly bikes: List<Frozen<Bike>>,
  pub readonly screen: Screen,
  // What's selected on each screen.
  pub readonly bike_at: Size = 0,
  pub readonly component_at: Size = 0,
  pub readonly way_at: Size = 0,
  // The components that are marked as broken, in the bike's order.
  pub readonly marks: List<Size> = [],
  pub readonly notice: Notice? = none,
  // The list of spares that's open, after those that led to it.
  pub readonly lists: List<SpareList> = [],
  pub readonly kept: Kept,
  // What the other bikes' repairs leave for the bike that's open. Spares are chosen from this.
  pub readonly left: Frozen<Stock>,
  // What to print once the screen has closed.
  pub readonly printout: Text? = none,
}
  claim @bike_at < @bikes.size == @kept.size
  claim @marks.size <= max_marks
  claim every method {
    identical(@stock, old @stock) and identical(@bikes, old @bikes)
  }

  // Wherever a bike is judged, the rider's adapters are held to what the stock says of them.
  claim every bike in @bikes { repair.heeds_the_stock(bike.fitted.stacks, @stock) }

  // Each kept repair is for its own bike, and there's enough in stock for them all at once.
  claim every at, each in @kept {
    if each is some(chosen) { identical(chosen.offer.bike, @bikes[at]) }
  }
  claim every method except [keep, drop_kept] { identical(@kept, old @kept) }
  claim kept.is_within(@kept, @stock)
  claim if @screen is not :bikes { kept.is_left_for(@left, @bike_at, @stock, @kept) }

  // Whatever is on offer is for the bike and the components that the screen names.
  claim if @screen is :bikes | :components { @lists.is_empty() }
  claim every list in @lists { list.is_for(@bikes[@bike_at], @left, @broken()) }

  // Each list is for the spares that were chosen on those before it, and for none that was undone.
  claim every j, list in @lists {
    every i in 0..j {
      @lists[i].job.current < list.job.current and @lists[i].is_followed_by(list.job.parts)
    }
  }

pub fn App.new(take stock: Stock, bikes: [Bike]) -> App {
  require not bikes.is_empty()
  claim identical(result.stock.value, old stock)
  claim result.bikes.size == bikes.size
    and every at, bike in bikes { result.bikes[at].is_held_to(bike, old stock) }

  loaded = Frozen.of(stock)
  App {
    stock: loaded,
    bikes: bikes.map(bike => Frozen.of(bike.held_to(loaded))),
    screen: if bikes.size == 1 { :components } else { :bikes },
    kept: List.filled(bikes.size, none),
    left: loaded,
  }
}

pub fn App.bike(self) -> Frozen<Bike> { @bikes[@bike_at] }

pub fn App.select_bike(edit self, at: Size) {
  require @screen is :bikes, at < @bikes.size

  @bike_at = at
}

pub fn App.open_bike(edit self) {
  require @screen is :bikes

  @left = Frozen.of(kept.left_for(@bike_at, @stock, @kept))
  @component_at = 0
  @screen = :components
}

pub fn App.drop_kept(edit self) {
  require @screen is :bikes
  claim identical(@kept[..], (old @kept).with_item_at(old @bike_at, none))

  @kept[@bike_at] = none
}

pub fn App.select_component(edit self, at: Size) {
  require @screen is :components

  if at != @component_at { @notice = none }
  @component_at = at
}

pub fn App.toggle_mark(edit self) {
  require @screen is :components

  @notice = none
  match @marks.find(@component_at) {
    some(at) => _ = @marks.remove(at)
    none if @marks.size == max_marks => @notice = :too_many_marks
    none => @marks = (@marks + [@component_at]).sorted()
  }
}

// The components that a repair is for.
pub fn App.broken(self) -> List<Size> {
  if @marks.is_empty() { [@component_at] } else { @marks }
}

pub fn App.open_spares(edit self) {
  require @screen is :components

  @notice = none
  if @marks.size > 1 and @first_missing_kind() is some(kind) {
    @notice = :none_in_stock(kind)
    return
  }

  @lists.push(SpareList.new(@bike(), @left, Job.new(@bike(), @broken()), loaded: @stock))
  @screen = :spares
}

// Returns the first marked kind that's unlisted or wholly sold out.
fn App.first_missing_kind(self) -> Text? {
  kinds = @marks.map(component => @bike().fitted.parts[component].kind)
  try kinds.first_where(kind => not @stock.has_any(kind))
}

fn SpareList.new(bike: Frozen<Bike>, stock: Stock, job: Job, loaded: Stock) -> SpareList {
  proved require job.is_for(bike, stock) and stock.lacks_all_sold_out_in(loaded)
  claim result.is_for(bike, stock, job.broken) and identical(result.job, job)

  var list = SpareList { job, rows: Frozen.of(rows_of(search.find(bike, stock, job, loaded))) }
  list.select(0)
  list
}

fn rows_of(findings: Findings) -> List<Row> {
  claim every row in result {
    if row is :fits(found) {
      any each in findings.replacements { identical(each, found) }
    }
  }

  var rows = List<Row>()
  if findings.replacements.is_empty() and findings.ruled_out.is_empty() { return rows }

  for group in Group.all {
    members = findings.replacements.filter(replacement => replacement.group == group)
    rows.push(:heading(group, members.size))
    for member in members { rows.push(:fits(member)) }
  }

  if not findings.ruled_out.is_empty() { rows.push(:heading(none, findings.ruled_out.size)) }
  for spare in findings.ruled_out { rows.push(:ruled_out(spare)) }
  rows
}

// Headings can't be selected, so this goes on the same way to a spare, or else to the nearest one.
fn SpareList.select(edit self, wanted: Size) {
  if @rows.is_empty() { return }
  above = @rows.value[..=wanted].find_last_where(is_spare)
  below = @rows.value[wanted..].find_where(is_spare).map(steps => wanted + steps)
  nearest = if wanted < @row_at { above else below } else { below else above }
  @row_at = nearest else panic("there are no headings without a spare")
}

fn is_spare(row: Row) -> Bool { row is not :heading(_, _) }

pub fn App.list(self) -> read SpareList { @lists[@lists.size - 1] }

pub fn App.select_row(edit self, wanted: Size) { @lists[@lists.size - 1].select(wanted) }

pub fn App.can_open_row(self) -> Bool { @list().rows.get(@list().row_at) is some(:fits(_)) }

// Chooses the selected spare, and opens the next list, or the repair after the last.
pub fn App.open_row(edit self) {
  require @screen is :spares, @can_open_row()

  job = @list().job
  if job.is_last() {
    @way_at = 0
    @screen = :offer
  } else {
    found = @replacement()
    prove repair.is_repair(@bike(), @left, job.broken, found.ways[0].build)
    prove repair.is_spare_for(found.part, @bike().fitted.parts[job.current], @left)
    next = SpareList.new(@bike(), @left, job.choosing(found.part), loaded: @stock)
    @lists.push(next)
  }
}

pub fn App.replacement(self) -> read Replacement {
  :fits(replacement) =
    @list().rows[@list().row_at] else panic("only a spare that fits can be opened")
  replacement
}

// These three are for the offer's screen.
pub fn App.offer(self) -> read Offer {
  require @screen is :offer
  claim identical(result.bike, @bike())
    and repair.is_repair(@bike(), @left, @broken(), result.build)
  claim every list in @lists { list.is_followed_by(result.build.parts) }
  claim repair.heeds_the_stock(result.build.stacks, @stock)

  @replacement().ways[@way_at]
}

pub fn App.change_way(edit self, steps: Int) {
  @way_at = (@way_at + steps).floor_mod(@replacement().ways.size)
}

// Keeps the way that's shown, in place of any that the bike had, and goes to the list of bikes.
pub fn App.keep(edit self) {
  require @screen is :offer
  claim @bike_at == old @bike_at
    and @kept[@bike_at] is some(chosen)
    and identical(chosen.offer, (old self).offer())
    and chosen.broken == (old self).broken()
  claim every at, each in old @kept { at == @bike_at or identical(@kept[at], each) }

  shown = Frozen.of(KeptRepair { offer: @offer(), broken: @broken() })
  proof kept.keeping_stays_within(shown, @left, @bike_at, @stock, @kept)
  @kept[@bike_at] = shown
  @lists = []
  @marks = []
  @screen = :bikes
}

pub fn App.has_kept(self) -> Bool { @kept.any(each => each is not none) }

pub fn App.prepare_printout(edit self) {
  proved require @has_kept()

  @printout = pick_list.printout(@kept)
}

pub fn App.go_back(edit self) {
  match @screen {
    :bikes | :components => {
      @marks = []
      @notice = none
      @screen = :bikes
    }
    :spares => {
      _ = @lists.pop()
      if @lists.is_empty() { @screen = :components }
    }
    :offer => @screen = :spares
  }
}
