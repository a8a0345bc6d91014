# Will It Fit This Bike

Narrows a workshop's spare parts to those that fit a particular bike. Open the broken component, and
the spares are grouped as direct fits, fits with adapters and fits that force another change. Open
one to see its total price, the bins to visit and the chain of connections.

    stet build
    tmp/main samples/stock.json samples/trail.json samples/downhill.json

Try the trail bike's front rotor, which has a spare in every group. The samples are made up.

| Key | What it does |
|-|-|
| Up, Down | Choose, or scroll |
| Space | Mark or unmark a component as broken, to repair up to four together |
| Enter, Esc | Open or choose, and go back |
| Left, Right | Show another second part that would do |
| k | Keep the open repair, in place of any that the bike had, and go to the list of bikes |
| d | On the list of bikes, drop the selected bike's kept repair |
| p | Keep the open repair, if there is one, print all that's kept, and quit |
| q, Ctrl-C | Quit without asking, and print nothing |

`p` works on an open repair, and on the list of bikes once something is kept. It prints on standard
output, which may be a file or a pipe. No file is changed, and nothing is remembered after the
program ends.

## Repairing two parts together

1. Open the trail bike. Press Space on the front wheel and on the front rotor, and then Enter.
2. The wheels are "Part 1 of 2". Each has the group and the total of the best repair that it can be
   in, and under it the rotor that this would take:

       Front wheel, 15x110, Center Lock                       190.50
         Then 180 mm Center Lock rotor for the front rotor.

3. Press Enter to choose that wheel. The rotors are "Part 2 of 2", and are judged with it in place.
   You needn't take the one that was named, and Esc undoes the choice of wheel.
4. Press Enter on a rotor to open the whole repair, and `p` for its slip:

       Ana's trail bike: front wheel, front rotor

       Bin  Qty  Item                               Price
       B3     1  180 mm Center Lock rotor           31.50
       W1     1  Front wheel, 15x110, Center Lock  159.00
                 Total                             190.50

## One walk for several bikes

1. Open the 180 mm 6-bolt rotor for the trail bike's rear rotor, and press `k`. The list of bikes
   comes back, and that row says "kept 40.00".
2. Open the 203 mm 6-bolt rotor for the downhill bike's front rotor, and press `p`. Each bike's slip
   is printed, in the order of the list, and then the one to carry round:

       All bikes

       Bin  Qty  Item                  Price
       A1     1  +20 mm brake adapter  12.00
       B1     1  180 mm 6-bolt rotor   28.00
       B2     1  203 mm 6-bolt rotor   34.00
                 Total                 74.00

The bikes share the stock, so each is offered only what the others' kept repairs leave. If the last
of a spare is kept for another bike, it's ruled out as "Not enough in stock", and not as "Sold out."
Drop or replace that repair to free it. A kept repair doesn't change when another is dropped, so
open its bike again to see whether there's now a better one.

## The files

The first file is the stock, and each of the others is a bike. Here's a small stock:

```json
{
  "parts": [
    { "name": "180 mm rotor", "kind": "rotor", "bin": "B1", "price": 28.00, "quantity": 3,
      "fits": { "brake mount": { "standards": ["PM 180"] } },
      "measures": { "diameter": 180 } }
  ],
  "adapters": [
    { "name": "+20 mm adapter", "bin": "A1", "price": 12.00, "quantity": 1,
      "point": "brake mount", "fits": "PM 160", "offers": "PM 180" }
  ]
}
```

And a bike, on which that rotor fits with the adapter, for 40.00:

```json
{
  "name": "Hardtail",
  "components": {
    "front rotor": { "name": "160 mm rotor", "kind": "rotor",
      "fits": { "brake mount": { "standards": ["PM 160"] } },
      "measures": { "diameter": 160 } },
    "fork": { "name": "120 mm fork", "kind": "fork",
      "offers": { "brake mount": { "standards": ["PM 160"] } } }
  },
  "connections": [{ "point": "brake mount", "host": "fork", "guest": "front rotor" }],
  "limits": [{ "component": "front rotor", "measure": "diameter", "max": 180 }]
}
```

- **A part** replaces one of the same `kind`. It `fits` the points that it's mounted by, and
  `offers` points to others. A point may also have `limits` on the part at its other end.
- **A connection** mounts a guest on a host. It matches if they share a standard at that point, or
  if adapters lead from one of the host's to one of the guest's. List any `adapters` that are on it
  already, from the host's end, with no bin, price or quantity. A bike is refused if two of its
  connections have the same point, host and guest, whatever their adapters.
- **An adapter** may name the adapters that it `stacks_on`. It may also have `limits` on the part
  that it carries, and say what it `adds` to that part's measures, as in `{ "axle to crown": 3 }`.
- **A limit** has a `measure`, and a `min`, a `max` or both. The bike's own stay when parts change.

An adapter can only carry a part that states every measure that the adapter `adds` to, spelled
exactly so. That holds even if the amount is 0 or nothing limits the measure, for every adapter in a
stack, the stock's or the rider's, and for every part, new or staying. So a misspelled measure
doesn't stop the file from loading, but other adapters and second parts are tried in that adapter's
place. A slip that names another measure that the part does state can't be detected, and the
addition then counts toward that one.

A rider's adapter with exactly the name of one in the stock, even a sold-out one, has that adapter's
`limits` as well as its own. It also `adds` what that adapter adds, and if both add to one measure,
the larger amount counts. All else about it is as the bike's file says, and it's still free. An
adapter of any other name has only what the bike's file gives it.

A `stacks_on` name that matches nothing is accepted, and permits nothing.

## What's proved, and what isn't

Each combination goes through one check before it can be offered. It's proved that the check passes
just those where, by the files' data:
- Every connection matches, and every part is connected at each point that it's mounted by.
- Every limit of the bike, its parts and its adapters holds, for the part alone and with what its
  adapters add. So no adapter gets a part past one of the bike's limits.
- Each part states every measure that an adapter under it adds to.
- An adapter only sits on one that it names.
- No more of anything is taken than is in stock.

It's also proved, of all that's offered:
- It's a whole repair for the bike and the components that were marked or opened, even while some of
  their spares are still to be chosen.
- It comes from the stock that was loaded, less just what's kept for other bikes.
- Each broken part is replaced by a spare of its kind. At most one other part, the second part, is
  replaced in the same way. The rest are the bike's own.
- It has the spare that it's listed under, and the one that was chosen on each list before.
- Each adapter is the stock's, or else the rider's, used once and on its own connection.
- A rider's adapter has every limit of the stock's adapter of that name, and adds at least as much,
  so the check above counts those too.
- A direct fit takes just the spares for the broken parts. A fit with adapters takes adapters too,
  but no second part. A fit that forces a change takes a second part.
- Its list of bins has just what it takes, with the stock's own bins and prices and never more than
  the stock holds, and adds up to its price.
- There's a chain for just those connections that get a new part or different adapters. It has their
  pieces in order, each joined to the last by a standard that both have.

And of what's kept:
- Keeping stores the repair that's open, for that bike. It stays until it's replaced or dropped.
- All the kept repairs together never take more of anything than the stock holds.
- The list of bins for "All bikes" has as many of each item as the repairs take together, with the
  stock's own bins and prices, and adds up to the sum of their prices.

And of what the search finds for each list of spares:
- Each spare of the right kind is either offered or ruled out, once.
- The offers are in order of total price, from the lowest.
- For the last or only broken part, a spare that's left is a direct fit if it goes on with the
  earlier choices and nothing else touched.
- A spare with none left is ruled out. The reason is "Sold out." just if the stock had none when it
  was loaded.
- If a spare that's left is ruled out, and by itself breaks a limit that the bike puts on its
  component or doesn't state that measure, the reason is the first such limit.

The proofs start once the JSON is decoded. They show that none of a bike's parts, connections or
limits is lost after that, that no connection is there twice, and that the bike gains only what the
stock says of its adapters. They stop short of the screen and the slip. So it's only tested that a
list shows every spare that the search found, under the right heading and in order, and that the
words and prices that you read are right. The proofs don't rule out a crash, or a search that never
ends.

These are only tested:
- **The rest of the search,** against a model that tries every combination in small random
  workshops. That covers missing no spare that needs other adapters or a second part, selling
  neither if it isn't needed, finding the lowest price and leaving the rider's adapters alone.
  That those nearest the host stay, if only some can, is tested on random stacks.
- **Looking ahead to the later lists,** against the same model, for every list after every choice in
  random crashes, including ones whose spares differ only in their measures and limits. That covers
  ruling out no spare that's in some repair, judging each by its best repair, and that choosing it
  leads to a repair in that group and at that price. It also covers that a reason names no component
  that's still to be chosen, and is "Nothing in stock completes the repair with it." just if the
  rest of the bike can be made sound. It checks the words for a broken limit of the bike too.
- **The screens and the printed slip,** including which spare and which way they show. In random
  workshops, each way is opened by keys, and its price, work, bins, chains and slip are compared
  with what the search found. Each list is checked for its headings, its spares, their order and
  which say "Sold out." Marking and Esc are tested that way too, and by examples. Random keys that
  are typed ahead have to lead to the same slip as they do one at a time.
- **The rows and slips of kept repairs,** including their order, and that "All bikes" has one line
  for each item. Repairs for three bikes are kept, replaced and dropped by keys, in random
  workshops. Each list is compared with a search of what's left, and each row and slip with what was
  chosen.
- **Decoding the files,** passing on the stock's entries, the order of the bins and the other
  reasons for ruling a spare out, by examples.

That nothing on a rider's bike has a bin or a price is checked as it's loaded. Nothing checks that
the files are true to the real parts.

The samples' stock, repeated to 2,000 parts and 200 adapters, is searched in under a second, and to
6,000 and 500 in up to about 10 seconds. At that size it can take a minute if every adapter has a
misspelled measure, since many more spares then need a second part. The search is exact, so it can
also take far longer if many connections compete for the last of the same adapters: with eight of
them, each spare can take a second.

Keeping a repair for each of 200 bikes, from 6,000 spares, takes about two seconds in all.

With several marks, spares that each state their own measures and limits are about as quick as ones
that are all alike. Of those with the same standards, a dearer one is only tried if it could get
past a limit that stopped a cheaper one. These are the times for all the lists together, on the
trail bike with both rotors, the cassette and the derailleur marked, and a weight of its own on each
version of each sample part. A limit on the weight makes little difference to them.

| Spares | Time |
|-|-|
| 580 | 0.1 s |
| 1,972 | 0.3 s |
| 6,003 | 2 s |

It's still slow, with several marks, where the spares really do fare differently:
- If each has its own set of standards, 290 take four seconds, and 580 over a minute.
- If each has its own limit, which rules out a different share of another marked part's spares,
  1,972 take about ten seconds. That's with such limits on one kind of part, and more kinds multiply
  it.
- If 200 adapters each add their own amount to a limited measure, and the cheapest spares are the
  nearest to that limit, 1,972 take up to about six seconds.
