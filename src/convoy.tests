import ./samples { convoy_after, minute }

fn counted(convoy: Convoy, now: Int) -> Text {
  convoy.trucks.values().filter(truck => truck.is_counted(minute(now))).map(t => t.name).join(" ")
}

test "a truck is counted however long it's silent, even if it never reports" {
  expect counted(convoy_after(["0 Alpha 1 km"]), 1_000_000) == "Alpha Bravo Charlie"
}

test "a removal counts from its own time, until the truck is added again" {
  convoy = convoy_after(["20 bravo added", "10 BRAVO removed"])
  expect counted(convoy, 9) == "Alpha Bravo Charlie"
  expect counted(convoy, 10) == "Alpha Charlie"
  expect counted(convoy, 20) == "Alpha Bravo Charlie"
}

test "of two changes in the same second, the later line stands" {
  expect counted(convoy_after(["5 Bravo removed", "5 Bravo added"]), 5) == "Alpha Bravo Charlie"
  expect counted(convoy_after(["5 Bravo added", "5 Bravo removed"]), 5) == "Alpha Charlie"
}

test "a report doesn't add a truck, or bring a removed one back" {
  convoy = convoy_after(["1 Bravo removed", "2 Bravo 1 km", "2 Delta 1 km", "9 Delta added"])
  expect counted(convoy, 5) == "Alpha Charlie"
  expect counted(convoy, 9) == "Alpha Charlie Delta"
  expect convoy.trucks["delta"].reports.items.size == 1
}

test "a report from beyond the end of the route is refused" {
  var convoy = convoy_after(["1 Alpha 100 km"])
  expect convoy.apply(Entry {
    time: minute(2),
    event: :truck("Alpha", :report(100_001)),
  }) fails :off_route

  expect convoy.trucks["alpha"].reports.items.size == 1
}

test "slow road is kept in order of time, and every line in the same second is kept" {
  convoy = convoy_after([
    "5 slow from 3 km to 9 km at 10 km/h",
    "5 slow from 1 km to 9 km at 10 km/h",
    "2 slow from 2 km to 9 km at 10 km/h",
  ])

  expect convoy.slow.map(line => line.value.from) == [2000, 3000, 1000]
  expect convoy.period() == some((minute(2), minute(5)))
}
