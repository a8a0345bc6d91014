import random
import ./fixtures { adapter, shelf }
import ./parts { Price }

fn step(fits: Str, offers: Str, price: Price, stacks_on: List<Text> = []) -> Adapter {
  Adapter { ..adapter("brake", fits, offers, stacks_on), shelf: shelf(price) }
}

fn from_a_to_d(choices: [Adapter], banned: Size? = none, caps: List<Cap> = []) -> List<Size>? {
  frozen = choices.map(choice => Frozen.of(choice))
  cheapest(Mount { standards: ["a"] }, Mount { standards: ["d"] }, frozen, caps, at => at != banned)
}

test "mounts that match need no adapter" {
  mount = Mount { standards: ["a"] }
  expect cheapest(mount, mount, [Frozen.of(step("a", "a", 0))], [], _ => true) == []
}

test "nothing joins them if no adapter does" {
  expect from_a_to_d([]) is none
  expect from_a_to_d([step("d", "a", 1), step("a", "b", 1)]) is none
}

test "adapters aren't stacked without permission" {
  expect from_a_to_d([step("a", "b", 1), step("b", "d", 1)]) is none
  expect from_a_to_d([step("a", "b", 1), step("b", "d", 1, ["a to b"])]) == [0, 1]
}

test "the cheapest stack wins, and then the shortest" {
  pair = [step("a", "b", 1), step("b", "d", 1, ["a to b"])].map(each => each)
  expect from_a_to_d(pair + [step("a", "d", 2.01)]) == [0, 1]
  expect from_a_to_d(pair + [step("a", "d", 2)]) == [2]
  expect from_a_to_d(pair + [step("a", "d", 2)], banned: 2) == [0, 1]
}

test "a dearer adapter is used if only that one may be stacked on" {
  sturdy = Adapter { ..step("a", "b", 9), name: "sturdy" }
  expect from_a_to_d([step("a", "b", 1), sturdy, step("b", "d", 1, ["sturdy"])]) == [1, 2]
}

test "the rider's own adapter beats a free one from stock" {
  expect from_a_to_d([step("a", "d", 0), adapter("brake", "a", "d")]) == [1]
}

test "adapters that go round in a circle end the search" {
  expect from_a_to_d([step("a", "b", 0, ["b to a"]), step("b", "a", 0, ["a to b"])]) is none
}

test "a dearer start is used if the cheap one leaves too little room for the rest" {
  one_more: Map<Text, parts.Addition> = Map.of_pairs([("length", 1)])
  choices = [
    Adapter { ..step("a", "b", 1), adds: one_more },
    Adapter { ..step("a", "b", 9), name: "flush" },
    step("b", "c", 1, ["a to b", "flush"]),
    Adapter { ..step("c", "d", 1, ["b to c"]), adds: one_more },
  ]
  expect from_a_to_d(choices, caps: [Cap { measure: "length", below: 2.001 }]) == [0, 2, 3]
  expect from_a_to_d(choices, caps: [Cap { measure: "length", below: 2 }]) == [1, 2, 3]
  expect from_a_to_d(choices, caps: [Cap { measure: "length", below: 1 }]) is none
}

// Returns the lowest price of a stack that leads from "a" to "d" within the caps, by trying every
// one that starts with `below`.
fn lowest_price(choices: [Adapter], caps: [Cap], below: [Adapter]) -> Money? {
  if caps.any(cap => below.sum(each => each.adds[cap.measure]) >= cap.below) { return none }
  top = below.last()
  if top?.offers == "d" { return below.sum(each => each.shelf?.price else 0) }

  choices
    .filter(next => next.fits == (top?.offers else "a") and not below.has(next))
    .filter(next => top is not some(lower) or next.stacks_on.has(lower.name))
    .filter_map(next => lowest_price(choices, caps, below + [next]))
    .min()
}

test "under caps on three measures, the stack is as cheap as any that keeps within them all" {
  measures = ["length", "width", "weight"]
  standards = ["a", "b", "c", "d"]
  var rng = random.new(1), joined = 0
  for _ in 0..1000 {
    // There are three adapters for each step from "a" to "d", so many stacks share their top.
    choices = List.filled_by(9, n => Adapter {
      ..step(standards[n % 3], standards[n % 3 + 1], Price.units(rng.below(9))),
      name: "{n}",
      stacks_on: List.filled_by(12, _ => "{rng.below(9)}"),
      adds: Map.of(measures, measure => (measure, parts.Addition.units(rng.below(3)))),
    })

    caps = measures.map(measure => Cap { measure, below: Amount.units(rng.between(2, 5)) })
    stack = from_a_to_d(choices, caps: caps).map(positions => positions.map(at => choices[at]))
    expect stack.map(found => lowest_price([], caps, found) else panic("it's over a cap"))
      == lowest_price(choices, caps, [])
    if stack is not none { joined += 1 }
  }

  expect 300 < joined < 700
}
