# Notes

## Open questions
None.

## Rules that must always hold
1. Whatever I'm offered bolts together: every connection matches, and no part is left with nothing
   to mount on.
2. No adapter gets a part past a limit, whether the bike, a part or an adapter states it.
3. An adapter sits on another only where the data says that it may.
4. I'm never sent to a bin for more than it holds, counting all that the repair takes, and all
   that's kept for other bikes.
5. The price is the price of exactly what I'm sent to fetch.
6. A spare that's in some repair with my earlier choices is never ruled out. It's offered in the
   first group that it can be in, at its lowest price there. I'm never sold an adapter or a second
   part that the repair's spares can do without. This goes by what's left of the stock, at the time,
   after the repairs that are kept for other bikes.
7. What I read, on the screen and on the slip, is the repair that I chose, for the bike that I
   opened. All that it uses is on that slip or came with that bike.
8. An adapter never carries a part that doesn't state a measure that the adapter adds to.
9. A spare says "Sold out." exactly when we have none of it, whatever else is wrong with it. One
   that's kept for another bike is still in its bin.
10. Any spare that I can choose leads to a finished repair, in the group and at the price shown for
    it.
11. A reason for ruling a spare out never rests on a component that's still to be chosen.
12. Each bike's slip is the repair that I kept for it, at the price on its row.
13. "All bikes" has just what the other slips have, and its total is the sum of theirs.
14. A rider's adapter never gets a part past a limit by leaving out what our stock says of an
    adapter of that name.
15. A spare that we have left, and that by itself breaks a limit of the bike, always says so.

## Other rules
- A repair replaces each broken component, and may force one other part, the second part, to change.
- The whole bike is judged, so a repair also has to put right any fault elsewhere on it. If that
  would force two changes, nothing is offered.
- A spare is listed once, by the best repair that has it and the earlier choices: the earliest group,
  then the lowest total, then the fewest items. A second part is only offered if no adapters will do
  for the same spares, even where it would be cheaper.
- Each group starts with the lowest total price. Of two sets of adapters that cost the same, the one
  that takes fewer from stock is chosen, and then the one that leaves more connections as they are.
- Spares that can't be used, or are sold out, are listed last, in the stock's order, and can't be
  opened. If there's one left, the reason is the first of the bike's limits on that component that
  the spare by itself breaks, or whose measure it doesn't state. Failing that, it's the first fault
  of the cheapest attempt. Either way, there may be others.
- Before the last list, that attempt leaves out the components that are still to be chosen, with
  their connections and limits. As on the last, it has no second part, so the fault may be one that
  a second part would cure. If adapters can make the rest of the bike sound, or it needs none, the
  reason is "Nothing in stock completes the repair with it."
- Up to four components can be marked. The marks stay until the bike is left.
- With several marks, Enter stays among the components if we have none of a marked kind, and names
  the first in the bike's order. If we have some but too few, or they're kept for other bikes,
  the list opens and rules them out.
- That message and "Four at most." stay until the selection moves, or Space, Enter or Esc is pressed.
- A spare that doesn't state a measure that's limited is ruled out.
- That an adapter adds to a measure that its part doesn't state is only the fault that's shown if
  the attempt, or the bike as it arrived, has no other.
- A limit has to hold with and without what adapters add, so a spacer can't make up a minimum.
- A point's limits don't apply while nothing is connected to it.
- Stacking goes one way: that B may sit on A doesn't let A sit on B. In a taller stack, each adapter
  only has to name the one below it.
- The rider's own adapters are free, and stay on their own connection or come off. Keeping or
  removing one is still a direct fit. Each stays on unless the rest of the repair wouldn't be sound
  with it, and one that's meant for another point always comes off. The fewest that join the two
  parts are kept first. Among those, and then if there's only room for some of the rest, those
  nearest the host stay. If they have to change places, the work says so. For one to be replaced as
  the broken part, describe it as a component.
- If a part is past both a limit of a rider's adapter and one that the adapter has from the stock,
  the adapter's own is the one that's named.
- The lowest price wins, even if a rider's spacer has to come off for it.
- Parts that come off the bike aren't reused, and earn no credit.
- A bike that's unsound as described still loads, and its first fault is shown above its components.
- Names, kinds, points, standards and measures are compared exactly, including their case. Each name
  in the stock is used once, so an item has one bin.
- Bins are listed in counting order, so A2 comes before A10. On "All bikes", the items of one bin
  are in the order that the slips first have them.
- Prices have two decimal places and no currency. Measures have three and no unit. Neither may pass
  a billion, and neither a price nor what an adapter adds may be negative.
- Printing the bins means showing them on the screen and, with `p`, on standard output.
- A repair changes no file, so what it takes is back in stock the next time the program starts.
- What's kept for a bike doesn't count against its own lists, since a new repair replaces it.
- A spare that's all kept for other bikes says "Not enough in stock: …", whatever else is wrong with
  it. For an adapter that's kept, that's a fault like any other.
- A file that's loaded twice is two bikes, each with its own kept repair.
- `q` and Ctrl-C don't ask before they discard what's kept.
- No key is read during a search, not even Ctrl-C. Keys that are typed meanwhile each take effect,
  in order, once it ends.
- Alt with a key counts as Esc and then that key. But Esc with `[` or `O` straight after it is how a
  terminal begins a key such as an arrow, so it's read that way, even if they were typed ahead.
- The files are read once, at the start. An unknown field or any other mistake stops the program
  with exit code 1, and a message that names the file.
