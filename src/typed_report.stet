// A report as the coordinator types it: a distance, and for one that was relayed late, the time of
// day that it was for, as in "12.5 09:41".
import time { TimeOfDay }
import unicode
import zone { LocalTime, Zone }
import ./report { Report }
import ./units { Metres }

pub table Mistake | message: Str {
  bad_distance    | "Type the kilometres from the start, such as 12.5."
  off_route       | "That's beyond the end of the route."
  bad_time        | "Type the time as HH:MM, such as 09:41."
  not_recent      | "That time isn't in the past 12 hours."
}

pub fn parse(text: Str, route_length: Metres, now: Moment, local: Zone) -> Report {
  claim if succeeds { result.value <= route_length and result.time <= now }

  words = unicode.words(text).filter(word => word != "km")
  [km, ..] = words else fail Mistake.bad_distance
  position = units.parse_km(km) else fail Mistake.bad_distance
  if position > route_length { fail Mistake.off_route }

  moment = match words[1..] {
    [] => now
    [clock] => {
      time_of_day = TimeOfDay.parse(clock.pad_start(5, '0')) else fail Mistake.bad_time
      last_shown(time_of_day, now, local) else fail Mistake.not_recent
    }
    else => fail Mistake.bad_time
  }

  Report { time: moment.round_down(1s), value: position }
}

// The last moment that the local clock showed that time, if that was in the past twelve hours. So
// just after midnight, 23:58 is yesterday, but a watch that's a minute fast doesn't put a report
// back by a day.
fn last_shown(time_of_day: TimeOfDay, now: Moment, local: Zone) -> Moment? {
  var moments = List<Moment>()
  for day in [now - 12h, now] {
    match local.to_moment(LocalTime { date: local.to_local(day).date, time: time_of_day }) {
      :unique(moment) => moments.push(moment)
      :ambiguous(first, second) => moments.extend([first, second])
      :skipped(_, _) => {}
    }
  }

  moments.filter(moment => now - 12h <= moment <= now).max()
}
