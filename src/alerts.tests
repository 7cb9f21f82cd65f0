import ./entry { Entry }
import ./samples { convoy_after, minute }
import ./units { Metres }

type Seconds = Int where 1 <= it <= 300
type Pauses = List<Seconds> where it.size <= 4
type MetresASecond = Int where 0 <= it <= 33

// Alpha drives from km 30 at up to 119 km/h, and reports to the nearest 100 m after each pause.
data Drive { speed: MetresASecond, pauses: Pauses, last_pause: Seconds }

// The last report is out by `slip` metres.
fn Drive.alert(self, slip: Int) -> Text? {
  var convoy = convoy_after(["0 Alpha 30 km"]), second = 0
  for index, pause in @pauses + [@last_pause] {
    second += pause
    metres = 30_000
      + (second * @speed + 50) / 100 * 100
      + if index == @pauses.size { slip } else { 0 }
    convoy.apply(Entry {
      time: minute(0) + 1s * second,
      event: :truck("Alpha", :report(Metres(metres))),
    })
  }

  unlikely_pace(convoy, Situation.at(convoy, minute(0) + 1s * second))
}

test "a report that no truck could have made has an alert, and a true one never does" (
  drive: Drive,
) {
  expect drive.alert(0) is none

  // Either is 11 km or more from the report before, which takes over 5 minutes at 130 km/h.
  expect drive.alert(each(11_000, -21_000)) is not none
}
