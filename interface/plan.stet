// What a plan of dams is made from, and what it gives.

import ./catchment { Dam }
import ./report { Coincidence, Depths }
import ./storm { Storm }
import ./units { Cost, Harm, Index, Pounds, Weight }

// A storm to plan for.
pub data Threat { storm: Storm, weight: Weight }

// One or more dams that are built together. Sites may overlap one another, as rival designs for one
// place.
pub data Site { dams: List<Dam>, cost: Cost }

// Sites, storms and houses are named by their positions in the caller's lists.
pub data Plan {
  // The harm on the map as it is.
  harm_today: Harm,
  // The chosen sites, in the order to build them.
  stages: List<Stage>,
  // Every other site, in the caller's order, with why the last round passed it over.
  passed_over: List<PassedOver>,
  // For each storm, what all of the chosen sites do together.
  effects: List<Effect>,
}

// These are the fields of a Trial of the chosen sites' dams, in the order that they were chosen.
pub data Effect { depths: List<Depths>, peak_change: Int, coincidences: List<Coincidence> }

// A chosen site, and how things stand once it and those before it are built.
pub data Stage { site: Index, spent: Pounds, harm_left: Harm }

pub data PassedOver { site: Index, reason: Reason }

// Why a site wasn't added to those that were chosen. It's the first of these that applies.
pub type Reason =
  // This holds the earliest chosen of the sites that it overlaps.
  | overlaps(Index)
  // This is the first such storm, and its first such house.
  | leaves_worse_off(WorseOff)
  // This holds the first storm whose rehearsal would.
  | ends_too_soon(Index)
  | lowers_no_harm
  // This holds how much more harm it would take off.
  | costs_too_much(Harm)

// A house that would be deeper in a storm than it is on the map today.
pub data WorseOff { storm: Index, house: Index, by_mm: Int }
