const shortest = "length 100 km\nradio 4 km\ntrucks Alpha\n"

fn refusal(text: Str) -> Text {
  _ = parse(text) catch bad { return bad.reason }
  "accepted"
}

test "every kind of line is read, and the stops are put in order" {
  text = """
    # The pass is closed.
    route Port Amal to Keshi
    length 96.5 km
    radio 3.5 km
    speed 25 km/h
    silence 15 min

    trucks Alpha Bravo
    trucks Charlie
    stop 60 km room 12 Old Quarry
    stop 20.25 km room 2 Ford
    slow from 40 km to 48.5 km at 12.5 km/h
    slow from 0 km to 41 km at 20 km/h
    """

  expect parse(text) == Route {
    name: "Port Amal to Keshi",
    length: 96_500,
    radio_range: 3500,
    usual_speed: 25_000,
    silent_after: 15m,
    trucks: ["Alpha", "Bravo", "Charlie"],
    stops: [
      Stop { name: "Ford", at: 20_250, room: 2 },
      Stop { name: "Old Quarry", at: 60_000, room: 12 },
    ],
    slow: [
      Stretch { from: 40_000, to: 48_500, speed: 12_500 },
      Stretch { from: 0, to: 41_000, speed: 20_000 },
    ],
  }
}

test "the name, the speed and the silence can be left out" {
  route = parse(shortest)
  expect route.name == "Convoy" and route.usual_speed == 30_000 and route.silent_after == 10m
}

test "a file that was saved on Windows is read" {
  expect parse("\u{feff}" + shortest.replace("\n", "\r\n")) == parse(shortest)
}

test refusal {
  ""                         => "it needs the line: length N km"
  "length 9 km"              => "it needs the line: radio N km"
  "length 9 km\nradio 1 km"  => "it needs the line: trucks NAME NAME ..."
  "length 9"                 => "line 1: expected length N km"
  "length 9 km\nlength 8 km" => "line 2: that was already given"
  "radio 0 km"               => "line 1: that has to be more than 0 km"
  "radio -2 km"              => "line 1: -2 isn't a number from 0 to 40000, with up to 3 decimals"
  "speed 0.5 km/h"           => "line 1: that has to be at least 1 km/h"
  "stop 5 km room 0 Oasis"   => "line 1: 0 isn't a whole number above 0"
  "stop 5 km room 3"         => "line 1: expected stop N km room N NAME"
  "trucks Alpha ALPHA"       => "line 1: there are two trucks called ALPHA"
  "lorries Alpha"            => "line 1: expected route, length, radio, speed, silence, trucks, stop or slow"
}

test "each stop has to be on the route, at a place of its own" {
  expect refusal(shortest + "stop 100 km room 9 Town") == "accepted"
  expect refusal(shortest + "stop 101 km room 9 Sea") == "Sea is beyond the end of the route"
  expect refusal(shortest + "stop 5 km room 9 Left\nstop 5.0 km room 9 Right")
    == "line 5: there are two stops at 5 km"
}

test "slow road has to run forward on the route, at no more than the route's speed" {
  expect refusal(shortest + "slow from 0 km to 100 km at {each(1, 30)} km/h") == "accepted"
  expect refusal(shortest + "slow from 12 km to 100.001 km at 12 km/h")
    == "slow from 12 km to 100.001 km at 12 km/h: a stretch has to end on the route"
  expect refusal(shortest + "slow from 12 km to 18 km at 30.001 km/h")
    == "slow from 12 km to 18 km at 30.001 km/h: a stretch's speed can't be over the route's"
  expect refusal("slow from {each(12, 18)} km to 12 km at 12 km/h")
    == "line 1: a stretch has to start before it ends"
  expect refusal("slow from 12 km to 18 km at 0.999 km/h")
    == "line 1: a stretch's speed has to be at least 1 km/h"
  expect refusal("slow from -1 km to 18 km at 12 km/h")
    == "line 1: a stretch takes numbers from 0 to 40000, with up to 3 decimals"
  expect refusal("slow from 12 km") == "line 1: expected slow from N km to N km at N km/h"
}

test "slow road is checked against a length and a speed that come after it" {
  expect refusal("slow from 12 km to 18 km at 40 km/h\nspeed 40 km/h\n" + shortest) == "accepted"
  expect refusal("slow from 12 km to 18 km at 25 km/h\nspeed 20 km/h\n" + shortest)
    .ends_with("can't be over the route's")
}
