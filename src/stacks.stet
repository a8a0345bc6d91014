// Finds the cheapest stack of adapters between two mounts.
import ./parts { Adapter, Money, Mount }
import ./rules

// A stack that starts on the host, as positions in the list of choices.
data Attempt { levels: List<Size>, price: Money, from_stock: Int }

// Returns positions in `choices`, from the host's end to the guest's. It's empty if the mounts
// match as they are, and none if nothing joins them. Limits and stock are left to the caller.
//
// This is Dijkstra's search, with the adapters as its nodes, since what may come next depends on
// which adapter is on top. No adapter is used twice, as whatever is between the two could go.
pub fn cheapest(
  host: Mount,
  guest: Mount,
  choices: [Frozen<Adapter>],
  is_allowed: fn(Size) -> Bool,
) -> List<Size>? {
  if rules.shared_standard(host, guest) is not none { return [] }

  var open = Heap<Attempt>(), is_reached = List.filled(choices.size, false)
  open.push(Attempt { levels: [], price: 0, from_stock: 0 }, is_better)
  while open.pop(is_better) is some(attempt) {
    top = attempt.levels.last()
    if top is some(at) and guest.standards.has(choices[at].offers) { return attempt.levels }

    for next, adapter in choices {
      if is_reached[next] { continue }
      can_follow = match top {
        some(at) => rules.may_stack(adapter, choices[at])
        none => host.standards.has(adapter.fits)
      }

      // An adapter costs the same on any stack, so the first stack to reach it is the best.
      if can_follow and is_allowed(next) {
        is_reached[next] = true
        open.push(attempt.topped_with(next, adapter), is_better)
      }
    }
  }

  none
}

fn Attempt.topped_with(self, position: Size, adapter: Adapter) -> Attempt {
  levels = @levels + [position]
  match adapter.shelf {
    some(shelf) => Attempt { levels, price: @price + shelf.price, from_stock: @from_stock + 1 }
    none => Attempt { ..self, levels }
  }
}

fn is_better(a: Attempt, b: Attempt) -> Bool {
  (a.price, a.from_stock, a.levels.size) < (b.price, b.from_stock, b.levels.size)
}
