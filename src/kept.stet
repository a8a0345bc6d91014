// The repairs that are kept for one walk round the bins.
import ./offer { Offer }

// An offer that was chosen, and the components that it was chosen for.
pub data Repair { offer: Offer, broken: List<Size> }

// Has a place for each bike, in the order of the list of bikes.
pub type Kept = List<Frozen<Repair>?>
