# Reviews

## 2027-01-09, at a6ab7e5

One bug, of speed. I found no wrong offer, price or slip.

### Bug: three or four marks can freeze the program for minutes

**Input.** This makes a stock of 580 parts: 20 versions of each sample part, each with its own
weight. Nothing limits the weight or adds to it.

```python
import json
stock = json.load(open("samples/stock.json"))
stock["parts"] = [
    {**part, "name": f"{part['name']} v{n}", "price": part["price"] + n,
     "measures": {**part.get("measures", {}), "weight": n}}
    for n in range(20) for part in stock["parts"]
]
json.dump(stock, open("tmp/weighed.json", "w"))
```

Run `tmp/main tmp/weighed.json samples/trail.json`. Mark the front rotor, the rear rotor, the
cassette and the derailleur, and press Enter.

**The right answer** is the list of rotors within seconds. Without the weights, the same screen
comes in 0.04 s, and they can't change any answer. A real stock could well have a few hundred parts
that each state their own weight or length, and the rider has one afternoon.

**What it did.** It showed nothing new for 94 s, and then the right list. More cases, on the trail
bike, with three running at once on four cores:

| Versions (parts) | Marks | With weights | Without |
|-|-|-|-|
| 30 (870) | both rotors, cassette, derailleur | stopped after 7 minutes | 0.2 s |
| 30 (870) | rear wheel, rear rotor, cassette, derailleur | 33 s | not timed |
| 68 (1,972) | rear wheel, rear rotor, cassette, derailleur | 411 s | 0.2 s |
| 68 (1,972) | front rotor, cassette, derailleur | 130 s | 0.2 s |
| 68 (1,972) | rear rotor, cassette, derailleur | 101 s | not timed |

Meanwhile nothing says that it's searching, and Esc, `q` and Ctrl-C do nothing. Killing it loses the
repairs that are kept for other bikes. README.md says that the time "grows steeply", but its only
figure for such a stock is three seconds, at ten versions, where I measured 4.6 s.

### For the owner to decide

I tried each of these. All but the third are in README.md or NOTES.md, and look deliberate.

1. **An adapter that adds to the wrong measure gets a fork past its limit, with no warning.** Give
   the sample forks a `travel`, and have the Reducer crown race add its 3 to that. The trail bike is
   then offered the Enduro fork at 494.00, though it stands at 574 and the bike allows 571. Is it
   enough to rely on the file?
2. **One key discards all that's kept.** `q` and Ctrl-C don't ask, and `d` can't be undone. If
   printing fails, as on a full disk, it says so, but the repairs are gone. Should it ask first?
3. **Two bikes of one name can't be told apart.** Load the trail bike twice, as for two hire bikes of
   one model, and keep a different front wheel for each. The rows have the same name and the slips
   the same heading, so only their order and totals say whose is whose. Should they be numbered?
4. **First kept, first served can cost the next rider.** In that case, the first bike takes the only
   Front Boost spacer kit, and the second's cheapest wheel goes from 137.00 to 175.50. The reason
   says "Not enough in stock", but not which bike has it. This is the open question in NOTES.md.
5. **Two unrelated faults on a bike rule out every spare, and only the first is named.** With a
   mismatched shifter and too long a seatpost, no front rotor is offered, and the seatpost isn't
   mentioned. Should it list all of a bike's faults?
6. **Many connections that compete for the last adapters are slow.** With as many different adapters
   as connections, and one of each, a single spare took 1.6 s for eight and 19 s for nine. That's
   unlikely on a bike.

### What I tried

- About 1,500 random workshops of three bikes, by keys in the built program, against a brute force
  that I wrote from the rules. They had one to four marks, stacks, limits, riders' adapters and
  short stock, and repairs were kept, replaced and dropped. All of about 10,700 lists agreed in
  groups, prices and order, and so did the rows, the slips and "All bikes".
- Files that were empty, cut short, doubled, swapped, replaced while open or not UTF-8. Repeated and
  misspelled fields, odd and huge numbers, and wide, long and control characters in names.
- 40,000 random keys and clicks with resizing, small screens, a full disk, and SIGTERM in a search.
- The first list for every set of up to four marks, leaving out the frame, on both sample bikes.
  With 1,972 parts in like versions and 200 adapters, each took under a second. With 6,003 and 500,
  one component of the trail bike took up to 5 s.

## 2027-01-09, second review, at e3fa394

One small bug, of lost keys. I found no wrong offer, price, chain or slip. The code hasn't changed
since the review above, so its bug and its questions still stand.

### Bug: Esc during a search is lost, along with the next key

**Input.** Make the stock as above, but with `range(10)`, so that the search takes a few seconds.
Load the trail bike, mark the front rotor, the rear rotor, the cassette and the derailleur, and press
Enter. While it's searching, press Esc, and half a second later `q`.

**The right answer** is that it goes back and quits once the search ends. NOTES.md says that no key
is read during a search, but either key alone does take effect afterwards.

**What it did.** It ignored both keys, and stayed on the list of rotors. Esc and then Up did the
same. So a mechanic who backs out of a slow search and types ahead is on another screen than they
think, and their next Enter chooses a spare. The screen says so, and nothing that's kept is lost.

### For the owner to decide

I tried each of these, on the samples with just the change that's named.

1. **A rider's adapter has only the limits in the bike's file, even if the stock has one of that
   name.** Give the downhill bike a Center Lock front wheel and its own "Center Lock to 6-bolt
   adapter", and leave out the `limits`. The 220 mm rotor is offered on it at 59.00, with no warning,
   though the stock says that this adapter allows up to 203. The name is trusted for `stacks_on`.
   Should two adapters of one name have to agree?
2. **A reason can hide a safety limit behind a mismatch.** Take the +60 mm adapter out of the stock.
   For the trail bike's front rotor, the 220 mm then says only "the fork has PM 160 and the front
   rotor has PM 220". That invites finding an adapter elsewhere, but the bike allows 203. Should a
   limit of the bike that the spare itself breaks come first?
3. **The work can't be seen again once a repair is kept or printed.** For the trail bike's fork, the
   Trail fork, 150 mm is a direct fit that needs "Take off +20 mm brake adapter." Its slip has only
   the fork, and a kept repair can't be opened. After the walk round the bins, each repair has to be
   found again to see its work and chains. Should each bike's slip have the work?
4. **A rider can be sold the adapter that has just come off their bike.** On the trail bike, mark the
   fork and the rear rotor, and choose the Trail fork, 150 mm and the 180 mm 6-bolt rotor. The work
   reads "Take off +20 mm brake adapter. Add +20 mm brake adapter.", with no word of which end, and
   12.00 is charged. NOTES.md means it. Should it move from front to rear for nothing?
5. **A slip in a `kind` or in `stacks_on` silently costs the rider.** With the kind "Rotor", the
   180 mm 6-bolt rotor isn't even ruled out, and the trail bike's front rotor starts at 48.00, not
   28.00. With "+20mm brake adapter" in `stacks_on`, the 203 mm rotor goes from 48.00 to 597.00,
   with a new fork. Should a name that matches nothing get a warning?
6. **A connection that's listed twice is paid for twice.** Repeat the trail bike's line for the rear
   brake mount. The 180 mm 6-bolt rotor then takes two +20 mm adapters, for 52.00 and not 40.00. A
   repeated component is refused. Should this be too?

### What I tried

- What the first review didn't compare: every way of every repair, with its work, bins and chains,
  the reasons for ruling spares out, and whether a rider's adapter came off that could go back on.
  About 4,900 random workshops, by keys in the built program, agreed with a brute force of my own on
  10,000 lists and 15,800 ways. They had one to three marks, parts mounted on each other, repeated
  connections, free items, negative measures, and riders' adapters with the stock's names. In 21 of
  them, two or more of a rider's adapters could have gone back on together though none could alone,
  which NOTES.md allows.
- Speed of the later lists too, and with adapters sold out. With 1,972 parts in like versions and
  200 adapters, no list that I opened took over 3 s.
- Scrolling long lists and repairs, a narrow screen, Ctrl-Z with a repair kept, keys behind `p` and
  `q`, and output that's piped or closed. With its input redirected, it refuses to start.
- A key repeated in a map, too many decimal places, nulls, a byte order mark and invisible
  characters. Each was refused with its place, or loaded.
