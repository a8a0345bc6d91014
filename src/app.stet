// Where the mechanic is, and how they move about. This module knows nothing about the terminal.
import ./bike { Bike }
import ./stock { Stock }

pub type Screen = bikes | components

// The state is copied for each key, so whatever is large is Frozen.
pub data App {
  stock: Frozen<Stock>,
  bikes: List<Frozen<Bike>>,
  screen: Screen,
  // What's selected on each screen.
  bike_at: Size = 0,
  component_at: Size = 0,
}

pub fn App.new(take stock: Stock, bikes: [Bike]) -> App {
  require not bikes.is_empty()

  App {
    stock: Frozen.of(stock),
    bikes: bikes.map(bike => Frozen.of(bike)),
    screen: if bikes.size == 1 { :components } else { :bikes },
  }
}

pub fn App.bike(self) -> Frozen<Bike> { @bikes[@bike_at] }

pub fn App.open_bike(edit self) {
  @component_at = 0
  @screen = :components
}

pub fn App.go_back(edit self) {
  @screen = match @screen {
    :bikes | :components => :bikes
  }
}
