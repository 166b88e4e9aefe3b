// What a rehearsal returns.

import ./units { Liters }

pub data Report {
  // How things stand at the end of each minute, from the start of the storm.
  minutes: List<Minute>,
}

pub data Minute { balance: Balance, village: Flow }

// Where the rain that has fallen so far is now.
pub data Balance {
  rain: Liters,
  in_soil: Liters,
  // On its way over the ground to a stream.
  on_hillsides: Liters,
  // This includes the floodplains.
  in_streams: Liters,
  evaporated: Liters,
  // Off the edge of the map.
  passed_downstream: Liters,
}

pub spec fn Balance.adds_up(self) -> Bool {
  @rain == @in_soil + @on_hillsides + @in_streams + @evaporated + @passed_downstream
}

// The liters that passed the village in one minute, and how many came from each tributary.
pub data Flow { liters: Liters, shares: List<Liters> }

pub spec fn Flow.adds_up(self) -> Bool { @liters == @shares.sum() }
