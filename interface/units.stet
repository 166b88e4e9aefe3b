// The quantities that cross the interface. Their upper limits are far beyond any English valley,
// and are there to catch a slip in the units and to keep the arithmetic from overflowing.

pub type Liters = Int where 0 <= it
pub type Percent = Int where 0 <= it <= 100

// A position in one of the caller's lists, counted from 0.
pub type Index = Int where 0 <= it

// A length of time, of up to a year.
pub type Minutes = Int where 1 <= it <= 525_600

// A depth of rain or of evaporation. A millimeter is 1,000, and is a liter on each square meter.
pub type Micrometers = Int where 0 <= it <= 1_000_000

pub type SquareMeters = Int where 1 <= it <= 1_000_000_000

// A depth or a height in millimeters, measured from the ground or from a stream's bed.
pub type Millimeters = Int where 0 <= it <= 100_000

// How far water stands over a doorstep, in millimeters.
pub type Depth = Int where 0 <= it

// A height in millimeters above the map's datum, such as sea level.
pub type Level = Int where -1_000_000 <= it <= 10_000_000

pub type WidthMillimeters = Int where 100 <= it <= 1_000_000
pub type Meters = Int where 0 <= it <= 100_000

// Manning's n, in thousandths. A clean beck is about 35, and a wooded floodplain 100.
pub type Roughness = Int where 5 <= it <= 1000

// Weights of debris: branches, leaves and whatever else floats.
pub type Milligrams = Int where 0 <= it
pub type Kilograms = Int where 1 <= it <= 1_000_000_000
pub type GramsPerCubicMeter = Int where 0 <= it <= 5000

// How likely a storm is, beside the others in a plan.
pub type Weight = Int where 1 <= it <= 1000

// Each flooded house's greatest depth in millimeters plus 300, times its storm's weight, added up
// over all houses and storms.
pub type Harm = Int where 0 <= it

// Money, in whole pounds. Nothing is built for free.
pub type Pounds = Int where 0 <= it
pub type Cost = Int where 1 <= it
