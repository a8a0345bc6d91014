// A rider's bike, and the file that describes it.
import format { Flat }
import json { Json }
import ./parts { Adapter, Limit, Name, Part }
import ./stock { Stock }

// The guest is mounted on the host, at a point that both call by the same name. Each is a position
// in the bike's components.
pub data Connection { point: Name, host: Size, guest: Size }

// A limit that stays with the bike, whichever parts are changed.
pub data BikeLimit { component: Size, limit: Limit }

// The adapters on one connection, from the host's end to the guest's.
pub type Stack = List<Frozen<Adapter>>

// One way to put a bike together: a part for each component, and a stack for each connection.
pub data Build { parts: List<Frozen<Part>>, stacks: List<Stack> }

pub data Bike {
  name: Name,
  // The places that hold a part, such as "front rotor".
  components: List<Name>,
  connections: List<Connection>,
  limits: List<BikeLimit>,
  // The bike as it arrived. It may not be sound, since riders fit what they like.
  fitted: Build,
}
  where fitted.parts.size == components.size,
    fitted.stacks.size == connections.size,
    connections.all(each => each.host < components.size and each.guest < components.size),
    limits.all(each => each.component < components.size),
    // What the rider brought is never charged for or fetched.
    fitted.parts.all(part => part.shelf is none),
    fitted.stacks.all(stack => stack.all(adapter => adapter.shelf is none))

pub fn Bike.has_shape_of(self, build: Build) -> Bool {
  build.parts.size == @components.size and build.stacks.size == @connections.size
}

// Returns the bike as it's judged. A rider's adapter with the name of one in the stock is the same
// item, so what the stock says of its limits and additions holds too.
pub fn Bike.held_to(self, stock: Stock) -> Bike {
  claim result.is_held_to(self, stock)

  stacks = @fitted.stacks.map(stack => stack.map(own => {
    listed = stock.adapters.first_where(adapter => adapter.name == own.name) else return own
    Frozen.of(own.held_to(listed))
  }))

  Bike { ..self, fitted: Build { ..@fitted, stacks } }
}

// This is the described bike, with no change but to the adapters that have a name of the stock's.
pub spec fn Bike.is_held_to(self, described: Bike, stock: Stock) -> Bool {
  @name == described.name
    and @components == described.components
    and @connections == described.connections
    and @limits == described.limits
    and identical(@fitted.parts, described.fitted.parts)
    and every at, stack in described.fitted.stacks {
      @fitted.stacks[at].size == stack.size and every level, own in stack {
        if stock.adapters.first_where(adapter => adapter.name == own.name) is some(listed) {
          @fitted.stacks[at][level].is_held_to(own, listed)
        } else {
          identical(@fitted.stacks[at][level], own)
        }
      }
    }
}

pub type Mistake =
  | no_such_component(Text)
  | mounted_on_itself(Text)
  | listed_twice(point: Text, host: Text, guest: Text)

pub Mistake is Shown {
  fn text(self) -> LogLine {
    match self {
      :no_such_component(name) => "the bike has no component called {name}"
      :mounted_on_itself(name) => "{name} is mounted on itself"
      :listed_twice(point, host, guest) =>
        "the connection at {point} from {host} to {guest} is listed twice"
    }
  }
}

data BikeFile is Json {
  name: Name,
  components: Map<Name, Part>,
  connections: List<ConnectionEntry>,
  limits: List<LimitEntry> = [],
}

data ConnectionEntry { point: Name, host: Name, guest: Name, adapters: List<Adapter> = [] }
data LimitEntry { component: Name, limit: Flat<Limit> }

// Reads a bike's file. Unknown fields are refused, as they are in the stock.
pub fn Bike.read(source: [u8]) -> Bike { Bike.of(json.decode_strict<BikeFile>(source)) }

fn Bike.of(file: BikeFile) -> Bike {
  // Nothing that the file states is dropped, or put down to another component.
  claim if succeeds {
    result.has_parts_of(file) and result.has_connections_of(file) and result.has_limits_of(file)
  }

  // No joint is there twice, to be fitted and paid for twice.
  claim if succeeds { are_distinct(result.connections) }

  components = file.components.keys()
  connections = file.connections.map(entry => entry.connection(components))
  for at, entry in file.connections {
    if connections[..at].has(connections[at]) {
      fail Mistake.listed_twice(entry.point, entry.host, entry.guest)
    }
  }

  Bike {
    name: file.name,
    components,
    connections,
    limits: file.limits.map(entry => BikeLimit {
      component: position(components, entry.component),
      limit: entry.limit.value,
    }),
    fitted: Build {
      parts: file.components.map((_, part) => Frozen.of(part)),
      stacks: file.connections.map(entry => entry.adapters.map(adapter => Frozen.of(adapter))),
    },
  }
}

spec fn are_distinct(connections: [Connection]) -> Bool {
  every j, later in connections {
    every i in 0..j { connections[i] != later }
  }
}

spec fn Bike.has_parts_of(self, file: BikeFile) -> Bool {
  @components.size == file.components.size and every at, entry in file.components.entry_list() {
    @components[at] == entry.key and identical(@fitted.parts[at].value, entry.value)
  }
}

spec fn Bike.has_connections_of(self, file: BikeFile) -> Bool {
  @connections.size == file.connections.size and every at, entry in file.connections {
    @connections[at].point == entry.point
      and @components[@connections[at].host] == entry.host
      and @components[@connections[at].guest] == entry.guest
      and @fitted.stacks[at].size == entry.adapters.size
      and every level, adapter in entry.adapters {
        identical(@fitted.stacks[at][level].value, adapter)
      }
  }
}

spec fn Bike.has_limits_of(self, file: BikeFile) -> Bool {
  @limits.size == file.limits.size and every at, entry in file.limits {
    @components[@limits[at].component] == entry.component and @limits[at].limit == entry.limit.value
  }
}

fn ConnectionEntry.connection(self, components: [Name]) -> Connection {
  if @host == @guest { fail Mistake.mounted_on_itself(@guest) }
  Connection {
    point: @point,
    host: position(components, @host),
    guest: position(components, @guest),
  }
}

fn position(components: [Name], name: Name) -> Size {
  components.find(name) else fail Mistake.no_such_component(name)
}
