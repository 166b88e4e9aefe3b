import /test/support/samples { at, log_dam }

fn course(meters: Int, gap_mm: Int, crest_mm: Int) -> Dam {
  Dam { ..log_dam(at(0, meters)), gap_mm, crest_mm }
}

test "a stream's courses make whole dams, from the top down, and 0 m and 1 m are one spot" {
  dams = [course(500, 300, 400), course(1, 100, 200), log_dam(at(1, 500)), course(0, 200, 900)]
  expect whole_dams_on(dams, 0) == [
    WholeDam { dam: course(1, 100, 900), courses: [3, 1] },
    WholeDam { dam: course(500, 300, 400), courses: [0] },
  ]
}
