# Notes

## Open questions
- **Should a fault elsewhere on the bike hold up a repair?** The spec says that every connection in
  a combination matches and the bike's limits hold, so the whole bike is judged. If a rider arrives
  with a broken chain and an oversized rotor, every chain forces a change of rotor. With two such
  faults, no chain is offered at all.
- **Is one forced change enough?** The spec speaks of "a second part changed", so a replacement that
  would need a third isn't offered.
- **Does "prints the bins" mean paper?** Opening a replacement shows its bins. `p` also writes them
  to standard output, which can be piped to a printer.
- **Should a repair take parts out of stock?** The spec doesn't say so, and no file is ever changed.
- **May a rider's spacer come off just to make a repair cheaper?** It does, since the lowest price
  wins, and the work says to take it off. The alternative is to sell a dearer adapter and keep it.
- **Does a long search need to be stoppable?** No key is read until it ends, not even Ctrl-C.
  README.md says which stocks are slow.

## Rules that must always hold
1. Whatever I'm offered bolts together: every connection matches, and no part is left with nothing
   to mount on.
2. No adapter gets a part past a limit, whether the bike, a part or an adapter states it.
3. An adapter sits on another only where the data says that it may.
4. I'm never sent to a bin for more than it holds.
5. The price is the price of exactly what I'm sent to fetch.
6. A spare that fits is never missed, and is offered at its lowest price. I'm never sold an adapter
   or a second part that the replacement can do without.
7. What I read, on the screen and on the slip, is the repair that I chose, for the bike that I
   opened. All that it uses is on that slip or came with that bike.
8. An adapter never carries a part that doesn't state a measure that the adapter adds to.
9. A spare says "Sold out." exactly when we have none of it, whatever else is wrong with it.

## Other rules
- A spare is listed once, in the first group that it can be in. A second part is only offered if no
  adapters will do, even where it would be cheaper.
- Each group starts with the lowest total price. Of two sets of adapters that cost the same, the one
  that takes fewer from stock is chosen, and then the one that leaves more connections as they are.
- Spares that can't be used, or are sold out, are listed last, in the stock's order, and can't be
  opened. For one that's in stock, the reason shown is the first fault of the cheapest attempt, so
  there may be others.
- A spare that doesn't state a measure that's limited is ruled out.
- That an adapter adds to a measure that its part doesn't state is only the fault that's shown if
  the attempt, or the bike as it arrived, has no other.
- A limit has to hold with and without what adapters add, so a spacer can't make up a minimum.
- A point's limits don't apply while nothing is connected to it.
- Stacking goes one way: that B may sit on A doesn't let A sit on B. In a taller stack, each adapter
  only has to name the one below it.
- The rider's own adapters are free, and stay on their own connection or come off. Keeping or
  removing one is still a direct fit. Each stays on unless the rest of the repair wouldn't be sound
  with it, and one that's meant for another point always comes off. The fewest that join the two
  parts are kept first. Among those, and then if there's only room for some of the rest, those
  nearest the host stay. If they have to change places, the work says so. For one to be replaced as
  the broken part, describe it as a component.
- Parts that come off the bike aren't reused, and earn no credit.
- A bike that's unsound as described still loads, and its first fault is shown above its components.
- Names, kinds, points, standards and measures are compared exactly, including their case. Each name
  in the stock is used once, so an item has one bin.
- Bins are listed in counting order, so A2 comes before A10.
- Prices have two decimal places and no currency. Measures have three and no unit. Neither may pass
  a billion, and neither a price nor what an adapter adds may be negative.
- The files are read once, at the start. An unknown field or any other mistake stops the program
  with exit code 1, and a message that names the file.
