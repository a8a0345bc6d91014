// Finds the cheapest stack of adapters between two mounts.
import ./parts { Adapter, Amount, Money, Mount }
import ./rules

// A stack has to add less than this to a measure.
pub data Cap { measure: Text, below: Amount } where below > 0

// A stack that starts on the host, as positions in the list of choices. `room` is what's left of
// each cap.
data Attempt { levels: List<Size>, price: Money, from_stock: Int, room: List<Amount> }

// Returns positions in `choices`, from the host's end to the guest's. It's empty if the mounts
// match as they are, and none if nothing joins them. Limits and stock are left to the caller.
//
// This is Dijkstra's search, with the adapters as its nodes, since what may come next depends on
// which adapter is on top. An adapter is only reached again by a stack that leaves more room, so no
// stack has it twice.
pub fn cheapest(
  host: Mount,
  guest: Mount,
  choices: [Frozen<Adapter>],
  caps: [Cap],
  is_allowed: fn(Size) -> Bool,
) -> List<Size>? {
  if rules.shared_standard(host, guest) is not none { return [] }

  var open = Heap<Attempt>(), rooms_at = List.filled(choices.size, List<List<Amount>>())
  open.push(
    Attempt { levels: [], price: 0, from_stock: 0, room: caps.map(cap => cap.below) },
    is_better,
  )
  while open.pop(is_better) is some(attempt) {
    top = attempt.levels.last()
    if top is some(at) and guest.standards.has(choices[at].offers) { return attempt.levels }

    for next, adapter in choices {
      can_follow = match top {
        some(at) => rules.may_stack(adapter, choices[at])
        none => host.standards.has(adapter.fits)
      }

      if not can_follow or not is_allowed(next) { continue }

      // An adapter costs the same on any stack, so those that reached it earlier cost no more.
      room = List.filled_by(caps.size, n => attempt.room[n] - adapter.addition(caps[n].measure))
      if room.all(left => left > 0) and not rooms_at[next].any(earlier => covers(earlier, room)) {
        rooms_at[next].push(copy room)
        open.push(attempt.topped_with(next, adapter, room), is_better)
      }
    }
  }

  none
}

fn covers(room: [Amount], other: [Amount]) -> Bool {
  for n, left in room {
    if left < other[n] { return false }
  }

  true
}

fn Attempt.topped_with(self, position: Size, adapter: Adapter, take room: List<Amount>) -> Attempt {
  levels = @levels + [position]
  match adapter.shelf {
    some(shelf) => Attempt {
      levels,
      price: @price + shelf.price,
      from_stock: @from_stock + 1,
      room,
    }
    none => Attempt { ..self, levels, room }
  }
}

fn is_better(a: Attempt, b: Attempt) -> Bool {
  (a.price, a.from_stock, a.levels.size) < (b.price, b.from_stock, b.levels.size)
}
