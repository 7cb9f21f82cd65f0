// What's shown where the road is slow. A climb from km 12 to km 18 is planned at 12 km/h.
import zone { Zone }
import ./column { Placed }
import ./logbook { Contents }
import ./route { Route }
import ./samples { log_text, minute }
import ./situation { Situation }
import ./wording

const route_text = """
  length 64 km
  radio 3 km
  speed 30 km/h
  silence 10 min
  trucks Alpha Bravo
  stop 20 km room 10 Well
  stop 30 km room 10 Quarry
  stop 43 km room 10 Shrine
  stop 64 km room 10 Camp
  slow from 12 km to 18 km at 12 km/h
  """

type Display { route: Route, now: Situation }

fn shown_at(now: Int, lines: [Text]) -> Display {
  var contents = Contents.new(route.parse(route_text))
  contents.catch_up(log_text(lines.map(line => line[..])))
  expect contents.skipped.is_empty()
  Display { route: contents.convoy.route, now: Situation.at(contents.convoy, minute(now)) }
}

// The truck's reports at 07:55 and at 08:00.
fn drove(name: Str, from: Str, to: Str) -> List<Text> {
  ["-5 {name} {from} km", "0 {name} {to} km"]
}

fn Display.truck(self, name: Str) -> Placed {
  @now.column.placed.first_where(truck => truck.name == name) else panic("it has reported")
}

fn Display.pace(self, name: Str) -> Text { wording.pace(@truck(name).fix.pace, @route) }

fn Display.says(self, text: Str) -> Bool {
  advice = wording.advice(@now, @route, Zone.new_utc())
  "{wording.length_and_pace(@now, @route)} {advice.join(" ")}".contains(text)
}

test "a truck that climbs as planned isn't blamed for the pace" {
  shown = shown_at(0, drove("Alpha", "13", "14") + drove("Bravo", "9", "10.5"))
  expect shown.says("Bravo sets the pace, at 18 km/h.") and shown.pace("Alpha") == "12 km/h"
}

test "of two with the same share, the one in front sets the pace, however the division comes out" {
  expect shown_at(0, drove("Alpha", "19", "21.5") + drove("Bravo", "13", "14"))
    .says("Alpha sets the pace, at 30 km/h.")

  // Both make a sixth of the planned speed.
  mud: List<Text> = ["-9 slow from 0 km to 5 km at 9 km/h", "-4 Bravo 1 km", "0 Bravo 1.1 km"]
  expect shown_at(0, mud + ["-6 Alpha 6 km", "0 Alpha 6.5 km"]).says("Alpha sets the pace")
}

test "a stopped truck sets the pace, even on road where the plan is to crawl" {
  bog: List<Text> = ["-9 slow from 0 km to 5 km at 1 km/h"]
  expect shown_at(0, bog + drove("Alpha", "9", "9.1") + drove("Bravo", "1", "1.08"))
    .says("Bravo sets the pace, at a standstill.")
}
