# Will It Fit This Bike

This is a full-screen terminal program for the mechanic in a bike park's workshop. A rider arrives
with a broken part, and it shows which of the workshop's spares will fit that bike, including those
that need an adapter or a second part changed. Once you've chosen one, it prints a slip with the
bins to visit and the total price.

## Repairing one part

Build the program, and start it with a stock and a bike. These samples are made up.

    stet build
    tmp/main samples/stock.json samples/trail.json

1. It lists the bike's components, and asks what's broken. Press Down three times to select the
   front rotor, and then press Enter. It lists the rotors in stock, each with the total price of its
   repair:

       Replacing 180 mm 6-bolt rotor

       Direct fits (1)
         180 mm 6-bolt rotor                                               28.00

       Fits with adapters (1)
         203 mm 6-bolt rotor                                               48.00
           Add +23 mm brake adapter.

       Fits that force another change (1)
         180 mm Center Lock rotor                                         174.50
           Change the front wheel to Front wheel, 15x100, Center Lock. Add
           Front Boost spacer kit.

       Ruled out (3)
         160 mm 6-bolt rotor
           The front rotor's diameter is 160, and the bike allows 180 to 203.
         220 mm 6-bolt rotor
           The front rotor's diameter is 220, and the bike allows 180 to 203.
         203 mm Center Lock rotor
           Sold out.

2. Press Down once to select the 203 mm 6-bolt rotor, and press Enter to open its repair. The +20 mm
   adapter isn't marked as new, because it came with the bike.

       Total price 48.00

       Fit 203 mm 6-bolt rotor.
       Add +23 mm brake adapter.

       Bins to visit
         A2    1 x +23 mm brake adapter                                    14.00
         B2    1 x 203 mm 6-bolt rotor                                     34.00

       Connections
         At the rotor mount: front wheel
           └─ 6-bolt ─ new front rotor
         At the brake mount: fork
           └─ PM 160 ─ +20 mm brake adapter
           └─ PM 180 ─ new +23 mm brake adapter
           └─ PM 203 ─ new front rotor

3. Press `p`. The program ends, and prints the slip:

       Ana's trail bike: front rotor

       Bin  Qty  Item                  Price
       A2     1  +23 mm brake adapter  14.00
       B2     1  203 mm 6-bolt rotor   34.00
                 Total                 48.00

A direct fit takes nothing from stock but the spare. A fit with adapters takes adapters too. A fit
that forces another change also replaces a second part, which isn't broken. Each spare is listed
once, in the first group that it can be in, and each group starts with the lowest total.

## The keys

| Key | What it does |
|-|-|
| Up, Down | Choose, or scroll |
| Space | Mark or unmark a component as broken, to repair up to four together |
| Enter, Esc | Open or choose, and go back |
| Left, Right | Show another second part that would do |
| k | Keep the open repair, in place of any that the bike had, and go to the list of bikes |
| d | On the list of bikes, drop the selected bike's kept repair |
| p | Keep the open repair, if there is one, print all that's kept, and quit |
| q, Ctrl-C | Quit without asking, and print nothing |

`p` works on an open repair, and on the list of bikes once something is kept. It prints on standard
output, which may be a file or a pipe. No file is changed, and nothing is remembered after the
program ends.

## Repairing two parts together

1. Start the program as above. Press Space on the front wheel and on the front rotor, and then Enter.
2. The wheels are "Part 1 of 2". Each has the group and the total of the best repair that it can be
   in, and under it the rotor that this would take:

       Front wheel, 15x110, Center Lock                       190.50
         Then 180 mm Center Lock rotor for the front rotor.

3. Press Enter to choose that wheel. The rotors are "Part 2 of 2", and are judged with it in place.
   You needn't take the one that was named, and Esc undoes the choice of wheel.
4. Press Enter on a rotor to open the whole repair, and `p` for its slip:

       Ana's trail bike: front wheel, front rotor

       Bin  Qty  Item                               Price
       B3     1  180 mm Center Lock rotor           31.50
       W1     1  Front wheel, 15x110, Center Lock  159.00
                 Total                             190.50

## One walk for several bikes

If you give it several bikes, it starts with a list of them.

    tmp/main samples/stock.json samples/trail.json samples/downhill.json

1. Open the trail bike, its rear rotor and the 180 mm 6-bolt rotor, and press `k`. The list of bikes
   comes back, and that row says "kept 40.00".
2. Open the downhill bike, its front rotor and the 203 mm 6-bolt rotor, and press `p`. Each bike's
   slip is printed, in the order of the list, and then the one to carry round:

       All bikes

       Bin  Qty  Item                  Price
       A1     1  +20 mm brake adapter  12.00
       B1     1  180 mm 6-bolt rotor   28.00
       B2     1  203 mm 6-bolt rotor   34.00
                 Total                 74.00

The bikes share the stock, so each is offered only what the others' kept repairs leave. If the last
of a spare is kept for another bike, it's ruled out as "Not enough in stock", and not as "Sold out."
Drop or replace that repair to free it. A kept repair doesn't change when another is dropped, so
open its bike again to see whether there's now a better one.

## The files

The first file is the stock, and each of the others is a bike. Here's a small stock:

```json
{
  "parts": [
    { "name": "180 mm rotor", "kind": "rotor", "bin": "B1", "price": 28.00, "quantity": 3,
      "fits": { "brake mount": { "standards": ["PM 180"] } },
      "measures": { "diameter": 180 } }
  ],
  "adapters": [
    { "name": "+20 mm adapter", "bin": "A1", "price": 12.00, "quantity": 1,
      "point": "brake mount", "fits": "PM 160", "offers": "PM 180" }
  ]
}
```

And here's a bike on which that rotor fits with the adapter, for 40.00:

```json
{
  "name": "Hardtail",
  "components": {
    "front rotor": { "name": "160 mm rotor", "kind": "rotor",
      "fits": { "brake mount": { "standards": ["PM 160"] } },
      "measures": { "diameter": 160 } },
    "fork": { "name": "120 mm fork", "kind": "fork",
      "offers": { "brake mount": { "standards": ["PM 160"] } } }
  },
  "connections": [{ "point": "brake mount", "host": "fork", "guest": "front rotor" }],
  "limits": [{ "component": "front rotor", "measure": "diameter", "max": 180 }]
}
```

- **A part** replaces one of the same `kind`. It `fits` the points that it's mounted by, and
  `offers` points to others. A point may also have `limits` on the part at its other end.
- **A connection** mounts a guest on a host. It matches if they share a standard at that point, or
  if adapters lead from one of the host's to one of the guest's. List any `adapters` that are on it
  already, from the host's end, with no bin, price or quantity. A bike is refused if two of its
  connections have the same point, host and guest, whatever their adapters.
- **An adapter** may name the adapters that it `stacks_on`. It may also have `limits` on the part
  that it carries, and say what it `adds` to that part's measures, as in `{ "axle to crown": 3 }`.
- **A limit** has a `measure`, and a `min`, a `max` or both. The bike's own stay when parts change.

An adapter can only carry a part that states every measure that the adapter `adds` to, spelled
exactly so. That holds even if the amount is 0 or nothing limits the measure, for every adapter in a
stack, the stock's or the rider's, and for every part, new or staying. So a misspelled measure
doesn't stop the file from loading, but other adapters and second parts are tried in that adapter's
place. A slip that names another measure that the part does state can't be detected, and the
addition then counts toward that one.

A rider's adapter with exactly the name of one in the stock, even a sold-out one, has that adapter's
`limits` as well as its own. It also `adds` what that adapter adds, and if both add to one measure,
the larger amount counts. All else about it is as the bike's file says, and it's free, as all the
rider's adapters are. An adapter of any other name has only what the bike's file gives it.

A `stacks_on` name that matches nothing is accepted, and permits nothing.

## What's proved, and what's only tested

These are proved, for any stock and bikes, once their JSON has been decoded:
- **An offer fits.** Each goes through one check of the whole bike, which passes just those where
  every part is mounted, every connection matches, adapters stack as permitted and every limit
  holds. That counts what adapters add, and what the stock says of the rider's adapters.
- **An offer is the repair that was asked for.** It has the spares that were chosen and at most one
  second part, takes just what its group says, and uses only the stock and what came with the bike.
  Its chains show just the connections that change.
- **The bins and prices are right.** A list of bins has just what its repairs take, at the stock's
  own bins and prices, and adds up to their total. All the kept repairs together never take more
  than the stock holds, and each stays as it was kept until it's replaced or dropped.
- **The search leaves no spare out.** It either offers or rules out each one of the right kind, and
  puts the offers in order of price. On the last or only list, a spare that goes on with nothing
  else touched is a direct fit.
- **Two of the reasons are right.** The reason is "Sold out." just if the stock had none. If there's
  one left, and it breaks a limit of the bike by itself, the reason is the first such limit.

These are only tested:
- **The search finds the best repair.** It misses no spare that needs adapters or a second part,
  finds the lowest price, sells nothing that isn't needed and leaves the rider's adapters alone
  where it can. Every list is compared, after every choice, with a model that tries all the
  combinations in small random workshops.
- **The screens and slips say what was found.** The proofs stop short of them. So tests open, keep
  and drop repairs by keys in random workshops, and compare what they read with the search's answer.
- **The files are decoded as written.** That's tested by examples, as are the order of the bins and
  the other reasons for ruling a spare out.

The proofs don't rule out a crash, or a search that never ends. Nothing checks that the files are
true to the real parts.

## Speed

With one broken part, a stock of 2,000 parts and 200 adapters is searched in under a second, and one
of 6,000 and 500 in up to about ten seconds. Keeping a repair for each of 200 bikes, from 6,000
spares, takes about two seconds in all.

With four broken parts, these are the times for all four lists together. They're for the trail
bike's rotors, cassette and derailleur, from many versions of each sample part that each have their
own weight. A limit on the weight makes little difference.

| Spares | Time |
|-|-|
| 580 | 0.1 s |
| 1,972 | 0.3 s |
| 6,003 | 2 s |

The search is exact, so some stocks take much longer:
- If every adapter has a misspelled measure, many more spares need a second part, and 6,000 can take
  a minute.
- If eight connections compete for the last of the same adapters, each spare can take a second.
- With several broken parts, if each spare has its own set of standards, 290 take four seconds, and
  580 over a minute.
- With several broken parts, if each spare of one kind has its own limit that rules out different
  spares of another, 1,972 take about ten seconds. More such kinds multiply that.
- With several broken parts, if 200 adapters each add their own amount to a limited measure, and the
  cheapest spares are the nearest to that limit, 1,972 take up to about six seconds.
