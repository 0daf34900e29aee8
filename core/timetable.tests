import ./chain { Stock }
import ./hours { Hours }
import ./minutes { Minute }

fn all_day_site() -> Site {
  Site { hours: Hours([Opening { opens: 0, closes: 9000 }]), packing_minutes: 5, stock: [] }
}

test "stock that's free now gets the earliest arrival, with the latest deadline for it" {
  runs = [
    Run { cutoff: 40, arrival: 60, is_cooled: false },
    Run { cutoff: 14, arrival: 20, is_cooled: true },
    Run { cutoff: 20, arrival: 70, is_cooled: true },
    Run { cutoff: 30, arrival: 60, is_cooled: false },
  ]

  timetable = Timetable(all_day_site(), runs)
  expect timetable.offer_from(10, false) == Offer { arrival: 60, order_by: 35 }
  expect timetable.offer_from(10, true) == Offer { arrival: 70, order_by: 15 }
}

// Runs leave every 10 minutes, and every third is cooled.
test "a restock gets the first run that it's ready for, in a table of any size" {
  count = each(0, 1, 15, 16, 17, 255, 256, 257, 600)
  runs = List.filled_by(count, i => {
    Run { cutoff: Minute(10 * i + 5), arrival: Minute(10 * i + 30), is_cooled: i % 3 == 0 }
  })

  timetable = Timetable(all_day_site(), runs)
  for ready in 0..10 * count + 20 {
    for is_cold in [false, true] {
      first = ready.ceil_div(10).round_up(if is_cold { 3 } else { 1 })
      expected = if first < count { i32(10 * first + 30) } else { no_time }
      expect timetable.offer_from(i32(ready), is_cold).arrival == expected
    }
  }
}

test "a timetable notices a change to anything that it was made from" {
  var site = all_day_site(), runs: List<Run> = [Run { cutoff: 40, arrival: 60, is_cooled: false }]
  timetable = Timetable(site, runs)
  site.stock.push(Stock {})
  expect timetable.is_made_from(site, runs)

  match each(0..7) {
    0 => runs[0] = Run { ..runs[0], cutoff: 41 }
    1 => runs[0] = Run { ..runs[0], arrival: 61 }
    2 => runs[0] = Run { ..runs[0], is_cooled: true }
    3 => runs.clear()
    4 => runs.push(runs[0])
    5 => site.packing_minutes = 6
    else => site.hours = Hours([Opening { opens: 0, closes: 9001 }])
  }

  expect not timetable.is_made_from(site, runs)
}
