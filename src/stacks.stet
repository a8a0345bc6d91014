// Finds the cheapest stack of adapters between two mounts, and ways to keep the rider's on it.
import ./parts { Adapter, Amount, Money, Mount }
import ./rules

// A stack has to add less than this to a measure.
pub data Cap { measure: Text, below: Amount } where below > 0

// A stack that starts on the host, as positions in the list of choices. `room` is what's left of
// each cap. `from_host` adds up the positions of the rider's adapters, so nearer ones win a tie.
data Attempt {
  positions: List<Size>,
  price: Money,
  from_stock: Int,
  from_host: Int,
  room: List<Amount>,
}

// Returns positions in `choices`, from the host's end to the guest's. It's empty if the mounts
// match as they are, and none if nothing joins them. Limits and stock are left to the caller.
//
// This is Dijkstra's search, with the adapters as its nodes, since what may come next depends on
// which adapter is on top. An adapter is only reached again by a stack that leaves more room, so no
// stack has it twice.
pub fn cheapest(
  host: Mount,
  guest: Mount,
  choices: [Frozen<Adapter>],
  caps: [Cap],
  is_allowed: fn(Size) -> Bool,
) -> List<Size>? {
  claim if result is some(positions) { is_selection(positions, choices.size) }

  if rules.shared_standard(host, guest) is not none { return [] }

  var open = Heap<Attempt>(), rooms_at = List.filled(choices.size, List<List<Amount>>())
  open.push(
    Attempt {
      positions: [],
      price: 0,
      from_stock: 0,
      from_host: 0,
      room: caps.map(cap => cap.below),
    },
    is_better,
  )
  while open.pop(is_better) is some(attempt) {
    // This is why no stack has an adapter twice.
    invariant every each in open.items() { is_recorded(each, rooms_at, caps.size) }

    top = attempt.positions.last()
    if top is some(at) and guest.standards.has(choices[at].offers) { return attempt.positions }

    for next, adapter in choices {
      invariant is_recorded(attempt, rooms_at, caps.size)
      invariant every each in open.items() { is_recorded(each, rooms_at, caps.size) }

      can_follow = match top {
        some(at) => rules.may_stack(adapter, choices[at])
        none => host.standards.has(adapter.fits)
      }

      if not can_follow or not is_allowed(next) { continue }

      // An adapter costs the same on any stack, so those that reached it earlier cost no more.
      room = List.filled_by(caps.size, n => attempt.room[n] - adapter.addition(caps[n].measure))
      if room.all(left => left > 0) and not rooms_at[next].any(earlier => covers(earlier, room)) {
        // Room only shrinks, so if this adapter were lower on the stack, that visit would cover
        // this one.
        prove has_as_much(attempt.room, room)

        // So it isn't there.
        prove not attempt.positions.has(next)
        rooms_at[next].push(copy room)
        taller = attempt.topped_with(next, adapter, room)
        prove has_as_much(rooms_at[next][rooms_at[next].size - 1], taller.room)

        open.push(taller, is_better)
      }
    }
  }

  none
}

// The first `own` choices are the rider's. Lists each way to put one that's off into this stack, or
// a run of them, since some only stack together. It doesn't ask whether they fit.
pub fn refilled(positions: [Size], own: Size) -> List<List<Size>> {
  claim every size: Int {
    if own <= size and is_selection(positions, size) {
      every each in result { is_selection(each, size) }
    }
  }

  off = missing(positions, own)
  var ways = List<List<Size>>()
  for start, first in off {
    // Start just above the rider's adapters that were below it, to keep their order if possible.
    home = positions.find_last_where(position => position < first).map(below => below + 1) else 0
    for end in reverse start..off.size {
      for step in 0..positions.size + 1 {
        place = (home + step) % (positions.size + 1)
        ways.push(positions[..place] + off[start..=end] + positions[place..])
      }
    }
  }

  ways
}

fn missing(positions: [Size], own: Size) -> List<Size> {
  claim is_selection(result, own) and every choice in result { not positions.has(choice) }

  var off = List<Size>()
  for choice in 0..own {
    if not positions.has(choice) { off.push(choice) }
  }

  off
}

// Says whether these are positions in a list of this size, with none of them twice.
pub spec fn is_selection(positions: [Size], size: Int) -> Bool {
  every position in positions { position < size } and every i, a in positions {
    every j, b in positions { i == j or a != b }
  }
}

// Each adapter on the stack has been reached with at least the room that's now left, which keeps it
// from being added again.
spec fn is_recorded(attempt: Attempt, rooms_at: [List<List<Amount>>], caps: Int) -> Bool {
  attempt.room.size == caps
    and is_selection(attempt.positions, rooms_at.size)
    and every position in attempt.positions {
      any earlier in rooms_at[position] { has_as_much(earlier, attempt.room) }
    }
}

spec fn has_as_much(room: [Amount], other: [Amount]) -> Bool {
  room.size == other.size and every n in 0..room.size { room[n] >= other[n] }
}

fn covers(room: [Amount], other: [Amount]) -> Bool {
  claim if room.size == other.size { result == has_as_much(room, other) }

  for n, left in room {
    if left < other[n] { return false }
  }

  true
}

fn Attempt.topped_with(self, position: Size, adapter: Adapter, take room: List<Amount>) -> Attempt {
  positions = @positions + [position]
  match adapter.shelf {
    some(shelf) => Attempt {
      positions,
      price: @price + shelf.price,
      from_stock: @from_stock + 1,
      from_host: @from_host,
      room,
    }
    none => Attempt { ..self, positions, from_host: @from_host + position, room }
  }
}

fn is_better(a: Attempt, b: Attempt) -> Bool {
  (a.price, a.from_stock, a.positions.size, a.from_host)
    < (b.price, b.from_stock, b.positions.size, b.from_host)
}
