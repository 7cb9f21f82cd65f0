// The situation in words. Every figure that rests on an estimate begins with ~.
import zone { Zone }
import ./column { Placed }
import ./hold_move { Move, Obstacle }
import ./regroup { Wait }
import ./road { Road }
import ./route { Route, Stop }
import ./situation { Situation }
import ./track { Fix }
import ./units { Metres }
import ./verdict { Verdict }

// To the nearest 100 m.
pub fn km(distance: Metres) -> Text { tenths((distance + 50) / 100) }

// Rounds up, so that a gap that's just out of range doesn't look as if it were just in.
pub fn gap_km(gap: Metres) -> Text { tenths(gap.ceil_div(100)) }

fn tenths(count: Int) -> Text { "{count / 10}.{count % 10}" }

pub fn marked(text: Str, is_estimate: Bool) -> Text {
  if is_estimate { "~{text}" } else { text }
}

// Rounds up, so that a wait is never shown to end early.
pub fn span(time: Duration) -> Text {
  minutes = time.ms().ceil_div(60_000)
  if minutes < 60 { "{minutes} min" } else { "{minutes / 60} h {(minutes % 60).zero_pad(2)} min" }
}

pub fn age(time: Duration) -> Text {
  if time < 1m { "{time.seconds()} s" } else { span(time.round_down(1m)) }
}

pub fn pace(fix: Fix, road: Road) -> Text {
  match fix.pace {
    :assumed => "({km_per_hour(road.speed_at(fix.position))})"
    :stopped => "stopped"
    :moving(speed, _) => km_per_hour(speed)
  }
}

pub fn km_per_hour(speed: Int) -> Text { "{(speed + 500) / 1000} km/h" }

pub fn position(truck: Placed) -> Text {
  claim result.starts_with("~") == truck.fix.is_estimate

  marked("{km(truck.fix.position)} km", truck.fix.is_estimate)
}

// Names a few, and counts the rest.
pub fn names(all: [Text]) -> Text {
  if all.size <= 3 { all.join(", ") } else { "{all[..2].join(", ")} and {all.size - 2} more" }
}

// A heading, and then at most `room` lines. The last of them counts what doesn't fit.
pub fn slow_road(road: Road, room: Size) -> List<Text> {
  require room > 0

  all = road.slow()
  if all.is_empty() { return ["No road is slow now."] }
  shown = if all.size <= room { all.size } else { room - 1 }
  var lines: List<Text> = ["Slow now:"]
  for slow in all[..shown] {
    (from, to) = (units.exact_km(slow.from), units.exact_km(slow.to))
    lines.push("  km {from} to {to}, at {units.exact_km(slow.speed)} km/h")
  }

  if shown < all.size { lines.push("  and {all.size - shown} more") }
  lines
}

pub fn head_count(now: Situation) -> Text {
  var text = now.column.head_count().with_noun("truck", "trucks")
  if not now.removed.is_empty() { text.add(" ({names(now.removed)} removed)") }
  if now.silent_count() > 0 { text.add(", {now.silent_count()} silent") }
  if not now.column.unheard.is_empty() { text.add(", {now.column.unheard.size} never heard") }
  text
}

pub fn length_and_pace(now: Situation) -> Text {
  claim if now.column.placed.any(truck => truck.fix.is_estimate) {
    result.starts_with("The column is ~")
  }

  length = now.column.length() else return ""
  is_estimate = now.column.placed.any(truck => truck.fix.is_estimate)
  column = "The column is {marked(km(length), is_estimate)} km long."
  setter = now.column.placed[now.pace_setter else return column]
  when = if setter.is_silent { " when last heard" } else { "" }
  if setter.fix.pace is :stopped {
    return "{column} {setter.name} sets the pace, at a standstill{when}."
  }

  "{column} {setter.name} sets the pace, at {pace(setter.fix, now.road)}{when}."
}

// The first line is a headline.
pub fn advice(now: Situation, route: Route, local: Zone) -> List<Text> {
  match now.advice {
    :no_reports => ["Waiting for the first report."]
    :no_place => [nowhere(now, route)]
    :regroup(stop, wait) => {
      verb = if now.cohesion() is :split(_) { "Regroup at" } else { "If needed, regroup at" }
      ["{verb} {place(stop)}.", journey(now, wait, local)] + doubts(wait)
    }
    :holding(stop, wait) => {
      progress = if wait.leader_due_in > 0s {
        journey(now, wait, local)
      } else {
        gathering(now, stop, wait, local)
      }

      ["Holding at {place(stop)}.", progress] + doubts(wait)
    }
  }
}

// It names both stops again, since a question's title is cut short if it's long.
pub fn move(move: Move, passed_over: [Verdict]) -> Text {
  reported = passed_over.filter(each => each.reached is :by_report).map(each => each.stop)
  estimated = passed_over.filter(each => each.reached is :by_estimate).map(each => each.stop)
  small = passed_over.filter(each => not each.has_room).map(each => each.stop)
  var text = ""
  if not reported.is_empty() { text.add("The leader has reached {stop_names(reported)}. ") }
  if not estimated.is_empty() { text.add("{estimated_to_have_reached(estimated)} ") }
  if not small.is_empty() { text.add("There's too little room at {stop_names(small)}. ") }
  "{text}Confirm once you've told the leader to wait at {move.to.name}, km {km(move.to.at)}, and not at {move.from.name}."
}

fn stop_names(stops: [Stop]) -> Text { names(stops.map(stop => stop.name)) }

fn estimated_to_have_reached(stops: [Stop]) -> Text {
  "The leader is estimated to have reached {stop_names(stops)}."
}

// A sentence to add when none of these stops will do, if only an estimate rules any of them out.
pub fn blame_estimate(stops: [Stop], now: Situation) -> Text? {
  doubtful = regroup.ruled_out_by_estimate(stops, now.column)
  if doubtful.is_empty() { none } else { " {estimated_to_have_reached(doubtful)}" }
}

pub fn obstacle(held: Stop, obstacle: Obstacle, now: Situation, route: Route) -> Text {
  if obstacle is :last_stop { return "There's no stop further on than {held.name}." }
  further = route.stops.filter(stop => stop.at > held.at)

  // A report may have proved an estimate wrong since m was pressed.
  if regroup.nearest_that_will_do(further, now.column) is some(stop) {
    return "{stop.name} will do after all. Close this, and press m again."
  }

  match blame_estimate(further, now) {
    some(reason) => "No stop further on than {held.name} will do.{reason}"
    none =>
      "No stop further on than {held.name} is ahead of the leader and has room for every truck."
  }
}

fn nowhere(now: Situation, route: Route) -> Text {
  if blame_estimate(route.stops, now) is some(reason) {
    "No stop will do.{reason}"
  } else if verdict.judge(route.stops, now.column).all(each => each.reached is :by_report) {
    "There are no more stops ahead of {now.column.placed[0].name}."
  } else {
    "No stop ahead has room for {now.column.head_count().with_noun("truck", "trucks")}."
  }
}

fn place(stop: Stop) -> Text { "{stop.name}, km {km(stop.at)}, with room for {stop.room}" }

fn journey(now: Situation, wait: Wait, local: Zone) -> Text {
  leader = now.column.placed[0]
  subject = if leader.fix.pace is :stopped {
    "If it sets off now, {leader.name}"
  } else {
    leader.name
  }

  arrival = "{subject} gets there in ~{span(wait.leader_due_in)}"
  if wait.length == 0s {
    return if wait.doubtful.is_empty() { "{arrival}, and needn't wait." } else { "{arrival}." }
  }

  "{arrival}, and waits ~{span(wait.length)} for {last_arrival(now, wait, local)}."
}

fn gathering(now: Situation, stop: Stop, wait: Wait, local: Zone) -> Text {
  arrived = now.column.placed.count(truck => regroup.has_reported_at(truck, stop.at))
  if arrived == now.column.head_count() {
    return "Every truck has reported there. The front can go on."
  }

  tally = "{arrived} of {now.column.head_count()} reported there."
  if wait.length == 0s { return "{tally} Waiting to hear from the rest." }
  "{tally} It's ~{span(wait.length)} more for {last_arrival(now, wait, local)}."
}

fn last_arrival(now: Situation, wait: Wait, local: Zone) -> Text {
  due = (now.column.moment + wait.leader_due_in + wait.length).round_up(1m)
  is_today = local.to_local(due).date == local.to_local(now.column.moment).date
  end = local.format(if is_today { "%H:%M" } else { "%H:%M on %a %-d %b" }, due)
  "{now.column.placed[wait.last_truck].name}, until ~{end}"
}

fn doubts(wait: Wait) -> List<Text> {
  if wait.doubtful.is_empty() { return [] }
  ["The wait may be much longer. Stopped or not heard: {names(wait.doubtful)}."]
}
