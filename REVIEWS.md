# Reviews

## 2027-01-09, at a6ab7e5

One bug, of speed. I found no wrong offer, price or slip.

### Bug: three or four marks can freeze the program for minutes

**Input.** This makes a stock of 580 parts: 20 versions of each sample part, each with its own
weight. Nothing limits the weight or adds to it.

```python
import json
stock = json.load(open("samples/stock.json"))
stock["parts"] = [
    {**part, "name": f"{part['name']} v{n}", "price": part["price"] + n,
     "measures": {**part.get("measures", {}), "weight": n}}
    for n in range(20) for part in stock["parts"]
]
json.dump(stock, open("tmp/weighed.json", "w"))
```

Run `tmp/main tmp/weighed.json samples/trail.json`. Mark the front rotor, the rear rotor, the
cassette and the derailleur, and press Enter.

**The right answer** is the list of rotors within seconds. Without the weights, the same screen
comes in 0.04 s, and they can't change any answer. A real stock could well have a few hundred parts
that each state their own weight or length, and the rider has one afternoon.

**What it did.** It showed nothing new for 94 s, and then the right list. More cases, on the trail
bike, with three running at once on four cores:

| Versions (parts) | Marks | With weights | Without |
|-|-|-|-|
| 30 (870) | both rotors, cassette, derailleur | stopped after 7 minutes | 0.2 s |
| 30 (870) | rear wheel, rear rotor, cassette, derailleur | 33 s | not timed |
| 68 (1,972) | rear wheel, rear rotor, cassette, derailleur | 411 s | 0.2 s |
| 68 (1,972) | front rotor, cassette, derailleur | 130 s | 0.2 s |
| 68 (1,972) | rear rotor, cassette, derailleur | 101 s | not timed |

Meanwhile nothing says that it's searching, and Esc, `q` and Ctrl-C do nothing. Killing it loses the
repairs that are kept for other bikes. README.md says that the time "grows steeply", but its only
figure for such a stock is three seconds, at ten versions, where I measured 4.6 s.

### For the owner to decide

I tried each of these. All but the third are in README.md or NOTES.md, and look deliberate.

1. **An adapter that adds to the wrong measure gets a fork past its limit, with no warning.** Give
   the sample forks a `travel`, and have the Reducer crown race add its 3 to that. The trail bike is
   then offered the Enduro fork at 494.00, though it stands at 574 and the bike allows 571. Is it
   enough to rely on the file?
2. **One key discards all that's kept.** `q` and Ctrl-C don't ask, and `d` can't be undone. If
   printing fails, as on a full disk, it says so, but the repairs are gone. Should it ask first?
3. **Two bikes of one name can't be told apart.** Load the trail bike twice, as for two hire bikes of
   one model, and keep a different front wheel for each. The rows have the same name and the slips
   the same heading, so only their order and totals say whose is whose. Should they be numbered?
4. **First kept, first served can cost the next rider.** In that case, the first bike takes the only
   Front Boost spacer kit, and the second's cheapest wheel goes from 137.00 to 175.50. The reason
   says "Not enough in stock", but not which bike has it. This is the open question in NOTES.md.
5. **Two unrelated faults on a bike rule out every spare, and only the first is named.** With a
   mismatched shifter and too long a seatpost, no front rotor is offered, and the seatpost isn't
   mentioned. Should it list all of a bike's faults?
6. **Many connections that compete for the last adapters are slow.** With as many different adapters
   as connections, and one of each, a single spare took 1.6 s for eight and 19 s for nine. That's
   unlikely on a bike.

### What I tried

- About 1,500 random workshops of three bikes, by keys in the built program, against a brute force
  that I wrote from the rules. They had one to four marks, stacks, limits, riders' adapters and
  short stock, and repairs were kept, replaced and dropped. All of about 10,700 lists agreed in
  groups, prices and order, and so did the rows, the slips and "All bikes".
- Files that were empty, cut short, doubled, swapped, replaced while open or not UTF-8. Repeated and
  misspelled fields, odd and huge numbers, and wide, long and control characters in names.
- 40,000 random keys and clicks with resizing, small screens, a full disk, and SIGTERM in a search.
- The first list for every set of up to four marks, leaving out the frame, on both sample bikes.
  With 1,972 parts in like versions and 200 adapters, each took under a second. With 6,003 and 500,
  one component of the trail bike took up to 5 s.
