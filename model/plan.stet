// What a plan of dams is made from, and what it gives.

import ./catchment { Dam }
import ./storm { Storm }
import ./units { Cost, Harm, Index, Pounds, Weight }

// A storm to plan for.
pub data Threat { storm: Storm, weight: Weight }

// One or more dams that are built together. Sites may overlap one another, as rival designs for one
// place.
pub data Site { dams: List<Dam>, cost: Cost }

// A chosen site, and how things stand once it and those before it are built.
pub data Stage { site: Index, spent: Pounds, harm_left: Harm }

pub data PassedOver { site: Index, reason: Reason }

// Why a site wasn't added to those that were chosen. It's the first of these that applies.
pub type Reason =
  // This holds the earliest chosen of the sites that it overlaps.
  | overlaps(Index)
  // This is the first such storm, and its first such house.
  | leaves_worse_off(WorseOff)
  // This holds the first storm whose rehearsal would.
  | ends_too_soon(Index)
  | lowers_no_harm
  // This holds how much more harm it would take off.
  | costs_too_much(Harm)

// A house that would be deeper in a storm than it is on the map today.
pub data WorseOff { storm: Index, house: Index, by_mm: Int }
