# Notes

## Open questions
- **Should a fault elsewhere on the bike hold up a repair?** The spec says that every connection in
  a combination matches and the bike's limits hold, so the whole bike is judged. If a rider arrives
  with a broken chain and an oversized rotor, every chain forces a change of rotor.
- **Is one forced change enough?** The spec speaks of "a second part changed", so a replacement that
  would need a third isn't offered.
- **Does "prints the bins" mean paper?** Opening a replacement shows its bins. `p` also writes them
  to standard output, which can be piped to a printer.
- **Should a repair take parts out of stock?** The spec doesn't say so, and no file is ever changed.

## Rules that must always hold
1. Whatever I'm offered bolts together: every connection matches, and no part is left with nothing
   to mount on.
2. No adapter gets a part past a limit, whether the bike, a part or an adapter states it.
3. An adapter sits on another only where the data says that it may.
4. I'm never sent to a bin for more than it holds.
5. The price is the price of exactly what I'm sent to fetch.
6. A spare that fits is never missed, and I'm never sold an adapter or a second part that the
   replacement can do without.

## Other rules
