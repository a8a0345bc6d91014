import random
import ./samples

const small_bike = `
  {
    "name": "Hire bike 7",
    "components": {
      "fork": { "name": "Yari", "kind": "fork", "offers": { "brake": { "standards": ["PM 160"] } } },
      "front rotor": { "name": "RT66", "kind": "rotor", "measures": { "diameter": 180 },
                       "fits": { "brake": { "standards": ["PM 180"] } } }
    },
    "connections": [
      { "point": "brake", "host": "fork", "guest": "front rotor",
        "adapters": [{ "name": "+20", "point": "brake", "fits": "PM 160", "offers": "PM 180" }] }
    ],
    "limits": [{ "component": "front rotor", "measure": "diameter", "max": 203 }]
  }
  `

// Returns why the bike is refused after this edit.
fn refusal(from: Str, to: Str) -> Text {
  _ = Bike.read(small_bike.replace(from, to)) catch e { return "{e}" }
  "accepted"
}

test "a bike is read with its parts, adapters and limits" {
  bike = Bike.read(small_bike)
  expect bike.components == ["fork", "front rotor"]
  expect bike.connections == [Connection { point: "brake", host: 0, guest: 1 }]
  expect bike.limits == [BikeLimit { component: 1, limit: Limit { measure: "diameter", max: 203 } }]
  expect bike.fitted.parts[1].name == "RT66" and bike.fitted.parts[1].shelf is none
  expect bike.fitted.stacks[0][0].name == "+20" and bike.fitted.stacks[0][0].shelf is none
}

test "every limit is kept, and a stack is read from the host's end" {
  trail = Bike.read(samples.trail_file)
  expect trail.limits.map(each => "{trail.components[each.component]} {each.limit.measure}")
    == ["fork axle to crown", "front rotor diameter", "rear rotor diameter", "seatpost insertion"]

  washer = `{ "name": "washer", "point": "brake", "fits": "PM 160", "offers": "PM 160" }`
  bike = Bike.read(small_bike.replace(`"adapters": [`, `"adapters": [` + washer + ","))
  expect bike.fitted.stacks[0].map(adapter => adapter.name) == ["washer", "+20"]
}

test "a connection or a limit has to name real components" {
  unknown = "the bike has no component called frok"
  expect refusal(`"host": "fork"`, `"host": "frok"`) == unknown
  expect refusal(`"guest": "front rotor"`, `"guest": "frok"`) == unknown
  expect refusal(`"component": "front rotor"`, `"component": "frok"`) == unknown
  expect refusal(`"guest": "front rotor"`, `"guest": "fork"`) == `"fork" is mounted on itself`
}

test "a component can't be described twice" {
  expect refusal(`"front rotor": {`, `"fork": {`).contains("twice")
}

test "a bike is refused just if two connections have one point, host and guest" (seed: u64) {
  var rng = random.new(seed)
  names: List<Name> = ["a", "b", "c"]
  washer = Adapter { name: "washer", point: "a", fits: "a", offers: "a" }
  connections = List.filled_by(Size(rng.below(7)), _ => {
    host = rng.below(3)
    ConnectionEntry {
      point: names[rng.below(2)],
      host: names[host],
      guest: names[(host + rng.between(1, 2)) % 3],
      adapters: List.filled(Size(rng.below(2)), washer),
    }
  })

  joints = connections.map(each => (each.point, each.host, each.guest))
  components = Map.of(names, name => (name, Part { name, kind: name }))
  _ = Bike.of(BikeFile { name: "Bike", components, connections }) catch e {
    expect "{e}".contains("listed twice") and Set.of(joints).size < joints.size
    return
  }

  expect Set.of(joints).size == joints.size
}

test "a misspelled limit is refused, and not skipped" {
  expect refusal(`"limits"`, `"limit"`).contains("limit isn't allowed here")
  expect refusal(`"max": 203`, `"min": 160, "mx": 203`).contains("mx isn't allowed here")
  expect refusal(`, "max": 203`, "").contains("needs a min or a max")
}

test "nothing on a bike can be given a shelf" {
  after = each(`"kind": "fork"`, `"name": "+20"`)
  field = each(`"bin": "A1"`, `"shelf": { "bin": "A1", "price": 1, "quantity": 1 }`)
  expect refusal(after, "{after}, {field}").contains("isn't allowed here")
}
