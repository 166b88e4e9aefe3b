// What a plan of dams is made from, and what it gives.

import ./storm { Storm }
import ./units { Index, Weight }

// A storm to plan for.
pub data Threat { storm: Storm, weight: Weight }

// A house that would be deeper in a storm than it is on the map today.
pub data WorseOff { storm: Index, house: Index, by_mm: Int }
