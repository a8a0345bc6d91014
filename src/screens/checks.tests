// Compares a screen or a slip with what src/reading.tests says that it should have.
import ../bike { Bike, Build }
import ../job { Job }
import ../reading
import ../search { Findings, Group }
import ../stock { Stock }

// Checks the headings and the spares of a list in a random workshop. `loaded` is the whole stock,
// whatever is kept.
pub fn check_list(shown: [Text], findings: Findings, bike: Bike, job: Job, loaded: Stock) {
  expect shown.filter(line => line.starts_with("part ") or line.ends_with(")")) == listing(findings)
  check_sold_out(shown, loaded, bike.fitted.parts[job.current].kind)
}

// Returns the headings and the spares that the list should have, without their notes.
pub fn listing(findings: Findings) -> List<Text> {
  var lines = List<Text>()
  if findings.replacements.is_empty() and findings.ruled_out.is_empty() { return lines }
  for group in Group.all {
    members = findings.replacements.filter(found => found.group == group)
    lines.push("{group.title} ({members.size})")
    lines += members.map(found => "{found.part.name} {reading.total(found.ways[0].build)}")
  }

  if not findings.ruled_out.is_empty() { lines.push("Ruled out ({findings.ruled_out.size})") }
  lines + findings.ruled_out.map(spare => "{spare.part.name}")
}

// Just the spares that the stock has none of say so, on the line below their names.
pub fn check_sold_out(shown: [Text], loaded: Stock, kind: Str) {
  var said = List<Text>()
  for at, line in shown {
    if line == "Sold out." { said.push(shown[at - 1]) }
  }

  gone = loaded.parts.filter(part => part.kind == kind and part.shelf?.quantity == 0)
  expect said == gone.map(part => "{part.name}")
}

// Checks the lines under the current spare of the best repair that it's in.
pub fn check_notes(shown: [Text], bike: Bike, best: Build, job: Job) {
  line = "{best.parts[job.current].name} {reading.total(best)}"
  below = shown[(shown.find(line) else panic("{line} isn't listed")) + 1..]
  later = job.broken
    .filter(at => at > job.current)
    .map(at => "Then {best.parts[at].name} for the {bike.components[at]}.")
  expect below[..later.size] == later and not below[later.size].starts_with("Then ")

  work = reading.work(bike, best, job.broken).filter(each => not each.starts_with("Fit "))
  expect work.all(sentence => below[later.size].contains(sentence))
}

pub fn check_offer(shown: [Text], bike: Bike, build: Build, broken: [Size]) {
  work_at = shown.find_where(line => line.starts_with("Fit ")) else panic("there's no work")
  bins_at = shown.find("Bins to visit") else panic("there are no bins")
  chains_at = shown.find("Connections") else panic("there are no connections")
  bins = reading.items(build).map(item => "{item.bin} {item.count} x {item.name} {item.price}")

  expect shown[0] == "Total price {reading.total(build)}"
  expect shown[work_at..bins_at].sorted() == reading.work(bike, build, broken).sorted()
  expect shown[bins_at + 1..chains_at].sorted() == bins.sorted()
  expect shown[chains_at + 1..] == reading.connections(bike, build)
}

pub fn slip_title(bike: Bike, broken: [Size]) -> Text {
  "{bike.name}: {broken.map(at => bike.components[at]).join(", ")}"
}

pub fn check_slip(lines: [Text], title: Str, items: [reading.Item]) {
  bins = items.map(item => "{item.bin} {item.count} {item.name} {item.price}")

  expect lines[0] == title
  expect lines[3..lines.size - 1].sorted() == bins.sorted()
  expect lines.last() == "Total {items.sum(item => item.price)}"
}
