// What the program works out for one moment, in its own words but with no screen or file, for the
// other tests to share.
import zone { Zone }
import ./contents { Contents }
import ./placing { Placed }
import ./route { Route }
import ./situation { Situation }
import ./wording

pub data Display { now: Situation }

pub fn Display.of(route: Route, log: [u8], moment: Moment) -> Display {
  var contents = Contents.new(route)
  contents.read_on(log, _ => {})
  expect contents.skipped.is_empty()
  Display { now: Situation.at(contents.convoy, moment) }
}

pub fn Display.truck(self, name: Str) -> Placed {
  @now.column.placed.first_where(truck => truck.name == name) else panic("it has reported")
}

pub fn Display.position(self, name: Str) -> Text { wording.position(@truck(name)) }

pub fn Display.pace(self, name: Str) -> Text { wording.pace(@truck(name).fix, @now.road) }

// It looks in the sentence about the length and the pace, and in the advice.
pub fn Display.says(self, text: Str) -> Bool {
  advice = wording.advice(@now, Zone.new_utc())
  "{wording.length_and_pace(@now)} {advice.join(" ")}".contains(text)
}
