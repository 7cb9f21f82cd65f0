// Times the work behind one screen, for a thousand trucks that report each second. It counts CPU
// time, and takes the best of a few tries, so a busy machine makes little difference.
import unix
import /src/convoy { Convoy }
import /src/entry { Entry }
import /src/route
import /src/situation { Situation }
import /src/stretch { Stretch }
import /src/units { Metres }

const truck_count = 1000
const start = Moment.from_seconds(1_803_888_000)
const seconds_driven = 1200

// The screen is worked out twice a second, so this is half of a core. It takes about 40 ms.
const longest = 250ms

// With half of the trucks silent, it's up to five times the work. If each silent truck takes fixes
// of the heard ones, it's over fifty times as much. With all of them silent, there are twice the
// pairs.
const most_times_slower = 10

// `report` takes a truck's number and a second, and returns the metres that it reported, if any.
fn convoy_of(report: fn(Int, Int) -> Int?) -> Convoy {
  names = List.filled_by(truck_count, number => "T{number}")
  var convoy = Convoy.new(route.parse("length 3000 km\nradio 4 km\ntrucks {names.join(" ")}"))
  for number, name in names {
    for second in 0..=seconds_driven {
      metres = Metres(report(number, second) else continue)
      convoy.apply(Entry { time: start + 1s * second, event: :truck(name, :report(metres)) })
    }
  }

  convoy
}

fn time_for(convoy: Convoy, silent_count: Int) -> Duration {
  var best = 1h
  for _ in 0..5 {
    before = unix.Process.read_clock(:thread)
    now = Situation.at(convoy, start + 1s * seconds_driven)
    best = min(best, 1us * ((unix.Process.read_clock(:thread) - before) / 1000))
    if now.silent_count() != silent_count { panic("{now.silent_count()} trucks are silent") }
  }

  best
}

fn check(title: Str, convoy: Convoy, all_heard: Duration, silent_count: Int = truck_count / 2) {
  time = time_for(convoy, silent_count)
  Console.print("{title}: {time}, against {all_heard} with every truck heard")
  halves_silent = silent_count / (truck_count / 2)
  if time > longest or time > all_heard * most_times_slower * halves_silent {
    panic("{title}: it's too slow")
  }
}

// The trucks are 50 m apart at 18 km/h, and every other one falls silent, each at its own time.
fn falling_silent(place: Int, second: Int) -> Int? {
  if place % 2 == 1 and second > 200 + place / 3 { none } else { place * 50 + second * 5 }
}

// The slow rear half isn't heard for a while, and the front half falls silent meanwhile. Only a
// rear truck's own pace can tell whether it had caught up by then.
fn blackout(place: Int, second: Int) -> Int? {
  is_heard = if place < truck_count / 2 {
    second <= 200 or second >= 600
  } else {
    second <= place / 2 + 99
  }

  if is_heard { place + place / (truck_count / 2) * 500 + second * 2 } else { none }
}

// Every truck falls silent, the front first, so each is compared with all that are behind it.
fn fading(place: Int, second: Int) -> Int? {
  if second > 599 - place / 2 { none } else { place * 50 + second * 5 }
}

// Half of each of the first thousand kilometres is slow. An estimate takes time for each piece that
// it crosses, so stretches that are ten times as close take two or three times as long.
fn with_slow_road(take convoy: Convoy) -> Convoy {
  for number in reverse 0..1000 {
    given = Stretch { from: number * 1000, to: number * 1000 + 500, speed: 12_000 }
    convoy.apply(Entry { time: start, event: :slow(given) })
  }

  convoy
}

fn main() {
  all_heard = time_for(convoy_of((number, second) => some(number * 50 + second * 5)), 0)
  check("listed from the tail", convoy_of(falling_silent), all_heard)
  check(
    "listed from the front",
    convoy_of((number, second) => falling_silent(truck_count - 1 - number, second)),
    all_heard,
  )

  check("after a blackout", convoy_of(blackout), all_heard)
  check("with no contact", convoy_of(fading), all_heard, silent_count: truck_count)
  check("on slow road", with_slow_road(convoy_of(falling_silent)), all_heard)
}
