fn hours_of(spans: [(Minute, Minute)]) -> Hours {
  Hours.new(spans.map(((opens, closes)) => Opening { opens, closes }))
}

test "openings are sorted, and joined where they touch or overlap" {
  hours = hours_of([(50, 60), (10, 20), (20, 30), (12, 15), (55, 70)])
  expect hours.openings == [Opening { opens: 10, closes: 30 }, Opening { opens: 50, closes: 70 }]
}

fn split_day_deadline(cutoff: Minute, packing_minutes: u32) -> Minute? {
  hours_of([(100, 200), (300, 400)]).deadline(cutoff, packing_minutes)
}

test split_day_deadline {
  150, 10  => 140
  150, 50  => 100
  150, 51  => none
  200, 10  => 190
  201, 10  => none
  99, 0    => none
  300, 0   => 300
  300, 10  => 190
  305, 10  => 195
  400, 200 => 100
  400, 201 => none
}

test "a site with no hours catches no courier" { expect hours_of([]).deadline(5, 0) is none }

type Early = Int where 0 <= it <= 30

test "a deadline is the last start that leaves enough open minutes" (spans: List<(Early, Early)>) {
  openings =
    spans.map(((at, size)) => Opening { opens: Minute(at), closes: Minute(at + size / 4 + 1) })
  hours = Hours.new(openings)
  is_worked = List.filled_by(40, at => openings.any(each => each.opens <= at < each.closes))
  for cutoff in 0..40 {
    is_open = openings.any(each => each.opens <= cutoff <= each.closes)
    for packing in [0, 1, 3, 9] {
      var expected: Minute? = none
      for start in 0..=cutoff {
        worked = is_worked[start..cutoff].count(each => each)
        if is_open and worked >= packing { expected = Minute(start) }
      }

      expect hours.deadline(Minute(cutoff), u32(packing)) == expected
    }
  }
}
