// What a plan of dams is made from, and what it gives.

import ./catchment { Dam }
import ./storm { Storm }
import ./units { Cost, Index, Weight }

// A storm to plan for.
pub data Threat { storm: Storm, weight: Weight }

// One or more dams that are built together. Sites may overlap one another, as rival designs for one
// place.
pub data Site { dams: List<Dam>, cost: Cost }

// A house that would be deeper in a storm than it is on the map today.
pub data WorseOff { storm: Index, house: Index, by_mm: Int }
