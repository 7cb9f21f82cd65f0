// The situation in words. Every figure that rests on an estimate begins with ~.
import zone { Zone }
import ./column { Column }
import ./hold_move { Move }
import ./placing { Placed }
import ./regroup { Wait }
import ./road { Road }
import ./route { Stop }
import ./situation { Situation }
import ./track { Fix }
import ./units { Metres }
import ./verdict { Choice, Obstacle, Verdict }

// To the nearest 100 m.
pub fn km(distance: Metres) -> Text { tenths((distance + 50) / 100) }

// Rounds up, so that a gap that's just out of range doesn't look as if it were just in.
pub fn gap_km(gap: Metres) -> Text { tenths(gap.ceil_div(100)) }

fn tenths(count: Int) -> Text { "{count / 10}.{count % 10}" }

pub fn marked(text: Str, is_estimate: Bool) -> Text {
  if is_estimate { "~{text}" } else { text }
}

// Rounds up, so that a wait is never shown to end early.
pub fn span(time: Duration) -> Text {
  minutes = time.ms().ceil_div(60_000)
  if minutes < 60 { "{minutes} min" } else { "{minutes / 60} h {(minutes % 60).zero_pad(2)} min" }
}

pub fn age(time: Duration) -> Text {
  if time < 1m { "{time.seconds()} s" } else { span(time.round_down(1m)) }
}

pub fn pace(fix: Fix, road: Road) -> Text {
  match fix.pace {
    :assumed => "({km_per_hour(road.speed_at(fix.position))})"
    :stopped => "stopped"
    :moving(speed, _) => km_per_hour(speed)
  }
}

pub fn km_per_hour(speed: Int) -> Text { "{(speed + 500) / 1000} km/h" }

pub fn position(truck: Placed) -> Text {
  claim result.starts_with("~") == truck.fix.is_estimate

  marked("{km(truck.fix.position)} km", truck.fix.is_estimate)
}

// Names a few, and counts the rest.
pub fn names(all: [Text]) -> Text {
  if all.size <= 3 { all.join(", ") } else { "{all[..2].join(", ")} and {all.size - 2} more" }
}

// A heading, and then at most `room` lines. The last of them counts what doesn't fit.
pub fn slow_road(road: Road, room: Size) -> List<Text> {
  require room > 0

  all = road.slow()
  if all.is_empty() { return ["No road is slow now."] }
  shown = if all.size <= room { all.size } else { room - 1 }
  var lines: List<Text> = ["Slow now:"]
  for slow in all[..shown] {
    (from, to) = (units.exact_km(slow.from), units.exact_km(slow.to))
    lines.push("  km {from} to {to}, at {units.exact_km_per_hour(slow.speed)} km/h")
  }

  if shown < all.size { lines.push("  and {all.size - shown} more") }
  lines
}

pub fn head_count(now: Situation) -> Text {
  var text = now.column.head_count().with_noun("truck", "trucks")
  if not now.removed.is_empty() { text.add(" ({names(now.removed)} removed)") }
  if now.silent_count() > 0 { text.add(", {now.silent_count()} silent") }
  if not now.column.unheard.is_empty() { text.add(", {now.column.unheard.size} never heard") }
  text
}

pub fn length_and_pace(now: Situation) -> Text {
  claim if now.column.placed.any(truck => truck.fix.is_estimate) {
    result.starts_with("The column is ~")
  }

  length = now.column.length() else return ""
  is_estimate = now.column.placed.any(truck => truck.fix.is_estimate)
  column = "The column is {marked(km(length), is_estimate)} km long."
  setter = now.column.placed[now.pace_setter else return column]
  when = if setter.is_silent { " when last heard" } else { "" }
  if setter.fix.pace is :stopped {
    return "{column} {setter.name} sets the pace, at a standstill{when}."
  }

  "{column} {setter.name} sets the pace, at {pace(setter.fix, now.road)}{when}."
}

// The first line is a headline.
pub fn advice(now: Situation, local: Zone) -> List<Text> {
  match now.advice {
    :no_reports => ["Waiting for the first report."]
    :no_place(obstacle) => [nowhere(obstacle, now.column)]
    :regroup(stop, wait) => {
      verb = if now.cohesion() is :split(_) { "Regroup at" } else { "If needed, regroup at" }
      ["{verb} {place(stop)}.", journey(now, wait, local)] + doubts(wait)
    }
    :holding(stop, wait) => {
      progress = if wait.leader_due_in > 0s {
        journey(now, wait, local)
      } else {
        gathering(now, stop, wait, local)
      }

      ["Holding at {place(stop)}.", progress] + doubts(wait)
    }
  }
}

// It names both stops again, since a question's title is cut short if it's long.
pub fn move(move: Move, passed_over: [Verdict]) -> Text {
  reported = passed_over.filter(each => each.reached is :by_report).map(each => each.stop)
  estimated = passed_over.filter(each => each.reached is :by_estimate).map(each => each.stop)
  small = passed_over.filter(each => not each.has_room).map(each => each.stop)
  var text = ""
  if not reported.is_empty() { text.add("The leader has reached {stop_names(reported)}. ") }
  if not estimated.is_empty() { text.add("{estimated_to_have_reached(estimated)} ") }
  if not small.is_empty() { text.add("There's too little room at {stop_names(small)}. ") }
  "{text}Confirm once you've told the leader to wait at {move.to.name}, km {km(move.to.at)}, and not at {move.from.name}."
}

fn stop_names(stops: [Stop]) -> Text { names(stops.map(stop => stop.name)) }

fn estimated_to_have_reached(stops: [Stop]) -> Text {
  "The leader is estimated to have reached {stop_names(stops)}."
}

// `choice` is among the stops beyond the hold. One may have come to do since m was pressed.
pub fn why_not_moved(held: Stop, choice: Choice) -> Text {
  match choice {
    :nearest(stop) => "{stop.name} will do after all. Close this, and press m again."
    :blocked(:no_stops) => "There's no stop further on than {held.name}."
    :blocked(:only_estimate(stops)) =>
      "No stop further on than {held.name} will do. {estimated_to_have_reached(stops)}"
    :blocked(:all_reached | :no_room) =>
      "No stop further on than {held.name} is ahead of the leader and has room for every truck."
  }
}

// Why y is refused for the stop that a question named. `choice` is from that stop alone.
pub fn no_longer(stop: Stop, role: Str, choice: Choice) -> Text {
  refusal = "{stop.name} is no longer {role}."
  :blocked(:only_estimate(stops)) = choice else return refusal
  "{refusal} {estimated_to_have_reached(stops)}"
}

fn nowhere(obstacle: Obstacle, column: Column) -> Text {
  match obstacle {
    :only_estimate(stops) => "No stop will do. {estimated_to_have_reached(stops)}"
    :no_stops | :all_reached => "There are no more stops ahead of {column.placed[0].name}."
    :no_room => "No stop ahead has room for {column.head_count().with_noun("truck", "trucks")}."
  }
}

fn place(stop: Stop) -> Text { "{stop.name}, km {km(stop.at)}, with room for {stop.room}" }

fn journey(now: Situation, wait: Wait, local: Zone) -> Text {
  leader = now.column.placed[0]
  subject = if leader.fix.pace is :stopped {
    "If it sets off now, {leader.name}"
  } else {
    leader.name
  }

  arrival = "{subject} gets there in ~{span(wait.leader_due_in)}"
  if wait.length == 0s {
    return if wait.doubtful.is_empty() { "{arrival}, and needn't wait." } else { "{arrival}." }
  }

  "{arrival}, and waits ~{span(wait.length)} for {last_arrival(now, wait, local)}."
}

fn gathering(now: Situation, stop: Stop, wait: Wait, local: Zone) -> Text {
  arrived = now.column.placed.count(truck => regroup.has_reported_at(truck, stop.at))
  if arrived == now.column.head_count() {
    return "Every truck has reported there. The front can go on."
  }

  tally = "{arrived} of {now.column.head_count()} reported there."
  if wait.length == 0s { return "{tally} Waiting to hear from the rest." }
  "{tally} It's ~{span(wait.length)} more for {last_arrival(now, wait, local)}."
}

fn last_arrival(now: Situation, wait: Wait, local: Zone) -> Text {
  due = (now.column.moment + wait.leader_due_in + wait.length).round_up(1m)
  is_today = local.to_local(due).date == local.to_local(now.column.moment).date
  end = local.format(if is_today { "%H:%M" } else { "%H:%M on %a %-d %b" }, due)
  "{now.column.placed[wait.last_truck].name}, until ~{end}"
}

fn doubts(wait: Wait) -> List<Text> {
  if wait.doubtful.is_empty() { return [] }
  ["The wait may be much longer. Stopped or not heard: {names(wait.doubtful)}."]
}
