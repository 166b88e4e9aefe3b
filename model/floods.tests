import ./samples { at, quiet_minute }

// Each row of levels is a minute, and has a level for each doorstep.
fn floods_at(doorsteps: [Int], levels: [List<Int>]) -> List<Flood> {
  find_floods(
    doorsteps.map(doorstep_mm => House { beside: at(0, 0), doorstep_mm }),
    levels.map(row => Minute { ..quiet_minute(), house_levels_mm: row }),
  )
}

test "water that's level with a doorstep doesn't flood it, and a millimeter more does" {
  expect floods_at([500], [[499], [500]]) == []
  expect floods_at([500], [[500], [501]])
    == [Flood { house: 0, minute: 1, first_depth_mm: 1, deepest_mm: 1 }]
}

test "a house that floods twice is listed once, at the first time and with the worst depth" {
  expect floods_at([500], [[0], [520], [400], [590], [0]])
    == [Flood { house: 0, minute: 1, first_depth_mm: 20, deepest_mm: 90 }]
}

test "houses are in order of time, then of depth, and then of the caller's list" {
  floods = floods_at([30, 20, 99, 20, 5], [[10, 10, 10, 10, 10], [40, 40, 40, 40, 0]])
  expect floods.map(flood => flood.house) == [4, 1, 3, 0]
}

expect floods_at([], [[], []]) == []
