import /test/support/samples { at, quiet_minute }

// Each row of levels is a minute, and has a level for each doorstep.
fn floods_at(doorsteps: [Int], levels: [List<Int>]) -> List<Flood> {
  find_floods(
    doorsteps.map(doorstep_mm => House { beside: at(0, 0), doorstep_mm }),
    levels.map(row => Minute { ..quiet_minute(), house_levels_mm: row }),
  )
}

test "water that's level with a doorstep doesn't flood it, and a millimeter more does" {
  expect floods_at([500], [[499], [500]]) == []
  expect floods_at([500], [[500], [501]])
    == [Flood { house: 0, minute: 1, first_depth_mm: 1, deepest_mm: 1 }]
}

test "a house that floods twice is listed once, at the first time and with the worst depth" {
  expect floods_at([500], [[0], [520], [400], [590], [0]])
    == [Flood { house: 0, minute: 1, first_depth_mm: 20, deepest_mm: 90 }]
}

test "houses are in order of time, then of depth, and then of the caller's list" {
  floods = floods_at([30, 20, 99, 20, 5], [[10, 10, 10, 10, 10], [40, 40, 40, 40, 0]])
  expect floods.map(flood => flood.house) == [4, 1, 3, 0]
}

expect floods_at([], [[], []]) == []

// With so few heights, houses often tie in both their minute and their depth.
type Height = Int where 0 <= it <= 3

test "the list is what a warden would write while watching the water" (
  doorsteps: [Height; 5],
  rows: [[Height; 5]; 4],
) {
  var seen = List<Flood>()
  for minute, levels in rows {
    for depth in [3, 2, 1] {
      for house in 0..5 {
        if levels[house] - doorsteps[house] != depth { continue }
        if edit seen.first_where(flood => flood.house == house) is some(flood) {
          flood.deepest_mm = max(flood.deepest_mm, depth)
        } else {
          seen.push(Flood { house, minute, first_depth_mm: depth, deepest_mm: depth })
        }
      }
    }
  }

  expect floods_at(doorsteps.map(h => Int(h)), rows.map(row => row.map(h => Int(h)))) == seen
}

test "a house's greatest depth is its worst minute's, or 0 if the water stays off its doorstep" {
  doorsteps = [500, 500, 500]
  rows: List<List<Int>> = [[520, 400, 500], [590, 499, 0], [0, 0, 501]]
  depths = compare_depths(3, floods_at(doorsteps, rows[..1]), floods_at(doorsteps, rows))
  expect depths.map(house => (house.before_mm, house.after_mm)) == [(20, 90), (0, 0), (0, 1)]
}
