# Will It Fit This Bike

Narrows a workshop's spare parts to those that fit a particular bike. Open the broken component, and
the spares are grouped as direct fits, fits with adapters and fits that force another change. Open
one to see its total price, the bins to visit and the chain of connections.

    stet build
    tmp/main samples/stock.json samples/trail.json samples/downhill.json

Try the trail bike's front rotor, which has a spare in every group. The samples are made up.

| Key | What it does |
|-|-|
| Up, Down | Choose, or scroll |
| Enter, Esc | Open, and go back |
| Left, Right | Show another second part that would do |
| p | Quit, and print the open spare's bins on standard output, which may be a file or a pipe |
| q | Quit |

## The files

The first file is the stock, and each of the others is a bike. Here's a small stock:

```json
{
  "parts": [
    { "name": "180 mm rotor", "kind": "rotor", "bin": "B1", "price": 28.00, "quantity": 3,
      "fits": { "brake mount": { "standards": ["PM 180"] } },
      "measures": { "diameter": 180 } }
  ],
  "adapters": [
    { "name": "+20 mm adapter", "bin": "A1", "price": 12.00, "quantity": 1,
      "point": "brake mount", "fits": "PM 160", "offers": "PM 180" }
  ]
}
```

And a bike, on which that rotor fits with the adapter, for 40.00:

```json
{
  "name": "Hardtail",
  "components": {
    "front rotor": { "name": "160 mm rotor", "kind": "rotor",
      "fits": { "brake mount": { "standards": ["PM 160"] } },
      "measures": { "diameter": 160 } },
    "fork": { "name": "120 mm fork", "kind": "fork",
      "offers": { "brake mount": { "standards": ["PM 160"] } } }
  },
  "connections": [{ "point": "brake mount", "host": "fork", "guest": "front rotor" }],
  "limits": [{ "component": "front rotor", "measure": "diameter", "max": 180 }]
}
```

- **A part** replaces one of the same `kind`. It `fits` the points that it's mounted by, and
  `offers` points to others. A point may also have `limits` on the part at its other end.
- **A connection** mounts a guest on a host. It matches if they share a standard at that point, or
  if adapters lead from one of the host's to one of the guest's. List any `adapters` that are on it
  already, from the host's end, with no bin, price or quantity.
- **An adapter** may name the adapters that it `stacks_on`. It may also have `limits` on the part
  that it carries, and say what it `adds` to that part's measures, as in `{ "axle to crown": 3 }`.
- **A limit** has a `measure`, and a `min`, a `max` or both. The bike's own stay when parts change.

## What's proved, and what isn't

Each combination goes through one check before it can be offered. It's proved that the check passes
just those where, by the files' data:
- Every connection matches, and every part is connected at each point that it's mounted by.
- Every limit of the bike, its parts and its adapters holds, for the part alone and with what its
  adapters add. So no adapter gets a part past one of the bike's limits.
- An adapter only sits on one that it names.
- No more of anything is taken than is in stock.

It's also proved that an offer's list of bins has just what the offer takes, never more than a bin
holds, and adds up to its price.

The search is only tested, against a model that tries every combination in small random workshops.
That covers swapping the right parts on the right bike, missing no spare, choosing the right group
and finding the lowest price. Reading the files, the wording, the screens and the printed slip are
only tested too. Nothing checks that the files are true to the real parts.

A stock of 6,000 parts and 500 adapters is searched in under a second. The search is exact, so it
could take far longer if tall stacks on several connections competed for the same adapters.
