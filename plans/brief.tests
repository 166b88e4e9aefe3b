import /interface/catchment { Hillside, House, Stream }
import /interface/storm { Storm }
import /test/support/samples { at, bare_hill, beck, log_dam, one_beck, shower, steady_rain }

const an_hour = Threat { storm: steady_rain(3600, 1, minutes_after: 60), weight: 1 }

fn site_at(meters: [Int]) -> Site { Site { dams: meters.map(m => log_dam(at(0, m))), cost: 1 } }

fn refusal(catchment: Catchment, threats: [Threat], sites: [Site]) -> Text {
  _ = Brief.new(catchment, threats, sites, budget: 0) catch problem { return "{problem}" }
  "none"
}

test "a fault of the map itself is blamed on no storm or site" {
  catchment = Catchment { ..one_beck(), dams: [log_dam(at(0, 1001))] }
  expect Brief.new(catchment, [an_hour], [site_at([100])], 0) fails :in_map(:dam_off_map(0))
  expect refusal(catchment, [an_hour], []) == "dam 0 isn't on any stream"
}

test "a storm that can't be planned for is named" {
  expect refusal(one_beck(), [], []) == "there are no storms to plan for"

  empty = Threat { ..an_hour, storm: steady_rain(3600, 0) }
  expect refusal(one_beck(), [an_hour, empty], []) == "in storm 1, the storm has no readings"

  cut_short = Threat { ..an_hour, storm: Storm { ..an_hour.storm, minutes_after: 1 } }
  expect refusal(one_beck(), [an_hour, cut_short], [])
    == "storm 1 ends too soon on the map as it is"
}

test "a site that can't be tried is named, and its dams are numbered after the map's" {
  catchment = Catchment { ..one_beck(), dams: [log_dam(at(0, 500))] }
  with_site = [[], [1001], [501], [700, 701]].map(meters => [site_at([100]), site_at(meters)])
  expect with_site.map(sites => refusal(catchment, [an_hour], sites)) == [
    "site 1 has no dams",
    "with site 1, dam 1 isn't on any stream",
    "with site 1, dams 0 and 1 are so close that their ponds overlap",
    "with site 1, dams 1 and 2 are so close that their ponds overlap",
  ]
}

test "sites may overlap one another" {
  expect refusal(one_beck(), [an_hour], [site_at([100]), site_at([100])]) == "none"
}

test "harm that's too great to count is refused" {
  // All the rain that's allowed goes down a gutter in a minute.
  flood = shower(1_000_000, minutes: 1, minutes_after: 1)
  hillside = Hillside { ..bare_hill(at(0, 0)), area_m2: 1_000_000_000, runoff_minutes: 1 }
  catchment = Catchment {
    ..one_beck(),
    streams: [
      Stream { ..beck(0, 1, 0), top_mm: 1, width_mm: 100, floodplain_m: 0, roughness: 1000 },
    ],
    hillsides: List.filled(1000, hillside),
    houses: List.filled(70_000, House { beside: at(0, 0), doorstep_mm: 1 }),
    village: at(0, 1),
  }

  expect Brief.new(catchment, [Threat { storm: flood, weight: 1000 }], [], 0) fails :too_much_harm
  expect Brief.new(catchment, [Threat { storm: flood, weight: 100 }], [], 0) succeeds
}
