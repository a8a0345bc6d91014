# Notes

## Rules that must always hold
1. Whatever I'm offered bolts together: every connection matches, no part is left with nothing to
   mount on, and an adapter sits on another only where the data says that it may.
2. No adapter gets a part past a limit, whether the bike, a part or an adapter states it, and
   leaving something out of a file is no way round that. An adapter never carries a part that
   doesn't state a measure that the adapter adds to, and a rider's adapter is held to what our stock
   says of an adapter of that name.
3. I'm never sent to a bin for more than it holds, counting all that the repair takes, and all
   that's kept for other bikes.
4. A spare that's in some repair with my earlier choices is never ruled out. It's offered in the
   first group that it can be in, at its lowest price there, and choosing it leads to a finished
   repair in that group and at that price. I'm never sold an adapter or a second part that the
   repair's spares can do without. This goes by what's left of the stock, at the time, after the
   repairs that are kept for other bikes.
5. What I read, on the screen and on the slip, is the repair that I chose, for the bike that I
   opened. All that it uses is on that slip or came with that bike, and its price is the price of
   exactly what I'm sent to fetch.
6. Each bike's slip is the repair that I kept for it, at the price on its row. "All bikes" has just
   what the other slips have, and its total is the sum of theirs.
7. A spare that's ruled out gives the first of these reasons that's true, whatever else is wrong
   with it. No reason rests on a component that's still to be chosen.
   1. "Sold out.", exactly when we have none of it. One that's kept for another bike is still in its
      bin.
   2. "Not enough in stock: …", if all that we have of it is kept for other bikes.
   3. The first of the bike's limits on that component that the spare by itself breaks, or whose
      measure it doesn't state.
   4. The first fault of the cheapest attempt, if no adapters make the bike sound with it. That
      attempt has no second part, so the fault may be one that a second part would cure. It leaves
      out the components that are still to be chosen, with their connections and limits.
   5. "Nothing in stock completes the repair with it."

## Other rules

### Repairs
- A repair replaces each broken component, and may force one other part, the second part, to change.
  It also has to put right any fault elsewhere on the bike. If that would force two changes, nothing
  is offered.
- If two repairs in one group cost the same, the one that takes fewer items from stock is shown. If
  two sets of adapters tie on that too, the one that leaves more connections as they are is chosen.
- A second part is only offered if no adapters will do for the same spares, even where it would be
  cheaper.
- Parts that come off the bike aren't reused, and earn no credit.
- What's kept for a bike doesn't count against its own lists, since a new repair replaces it.

### Limits and adapters
- A limit has to hold with and without what adapters add, so a spacer can't make up a minimum. A
  part that doesn't state the measure doesn't meet it. A point's limits don't apply while nothing is
  connected to it.
- Stacking goes one way: that B may sit on A doesn't let A sit on B. In a taller stack, each adapter
  only has to name the one below it.
- The rider's own adapters stay on their own connection or come off, and either is still a direct
  fit. Each stays on unless the rest of the repair, at its lowest price, wouldn't be sound with it.
  One that's meant for another point always comes off. The fewest that join the two parts are kept
  first. Among those, and then if there's only room for some of the rest, those nearest the host
  stay. If they have to change places, the work says so. For one to be replaced as the broken part,
  describe it as a component.

### Screens and slips
- A bike that's unsound as described still loads, and its first fault is shown above its components.
- Where a bike or an attempt has several faults, an addition to a measure that isn't stated is the
  last to be named, and a rider's adapter's own limit comes before one that it has from the stock. A
  shortage of an adapter is a fault like any other, whether it's sold out or kept.
- Marks stay until the bike is left. With several, Enter stays among the components if we have none
  of a marked kind, and names the first in the bike's order. If we have some but too few, or they're
  kept for other bikes, the list opens and rules them out.
- That message and "Four at most." stay until the selection moves, or Space, Enter or Esc is
  pressed.
- Spares that are ruled out are listed last, in the stock's order, and can't be opened.
- Bins are listed in counting order, so A2 comes before A10. On "All bikes", the items of one bin
  are in the order that the slips first have them.

### Keys
- No key is read during a search, not even Ctrl-C. Keys that are typed meanwhile each take effect,
  in order, once it ends.
- Alt with a key counts as Esc and then that key. But Esc with `[` or `O` straight after it is how a
  terminal begins a key such as an arrow, so it's read that way, even if they were typed ahead.

### Files
- The files are read once, at the start. An unknown field or any other mistake stops the program
  with exit code 1, and a message that names the file.
- A file that's loaded twice is two bikes, each with its own kept repair.
- Names, kinds, points, standards and measures are compared exactly, including their case. Each name
  in the stock is used once, so an item has one bin.
- Prices have two decimal places and no currency. Measures have three and no unit. Neither may pass
  a billion, and neither a price nor what an adapter adds may be negative.
