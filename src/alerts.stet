// Reasons to doubt what the screen shows. The most serious come first.
import unicode
import ./app { App }
import ./contents { Contents }
import ./convoy { Convoy }
import ./hold { Hold }
import ./logbook { Logbook }
import ./report
import ./situation { Situation }
import ./wording

// No supply truck is this fast, so such a pace comes from a wrong report.
const unlikely_speed = 130_000

pub fn all(app: App) -> List<Text> {
  (now, contents) = (app.situation, app.logbook.contents)
  found: List<Text?> = [
    app.log_problem.map(problem => "New reports can't be read: {problem}"),
    lost_entries(app.logbook, now.column.moment),
    void_hold(now.hold),
    silent_leader(now),
    unlikely_pace(contents.convoy, now),
    wrong_removals(contents.convoy, now.column.moment),
    strangers(contents.convoy, now.column.moment),
    dated_ahead(app),
    skipped_lines(contents),
    if contents.is_unfinished { "The log's last line is unfinished or wrong." } else { none },
  ]

  found.filter_map(alert => alert)
}

fn lost_entries(logbook: Logbook, moment: Moment) -> Text? {
  lost = logbook.losses
  if lost.count() == 0 { return none }
  gone = lost.casualties(logbook.contents.convoy, moment)
  var text = "{lost.count().with_noun("entry has", "entries have")} gone from the log."
  if gone.hold is some(stop) { text.add(" The hold at {stop.name} is lost.") }
  if not gone.trucks.is_empty() {
    count = gone.trucks.size.with_noun("truck has", "trucks have")
    text.add(" {count} left the head count: {gone.trucks.join(", ")}.")
  }

  text
}

fn void_hold(called: Hold?) -> Text? {
  Hold { stop, standing } = try called
  match standing {
    :in_force => none
    :too_small => "The hold at {stop.name} is void: it only has room for {stop.room}."
    :passed_by(name) => "The hold at {stop.name} is void: {name} has passed it."
  }
}

fn silent_leader(now: Situation) -> Text? {
  leader = try now.column.placed.first()
  if not leader.is_silent { return none }
  "{leader.name} is shown leading, but hasn't been heard since km {wording.km(leader.fix.last_report.value)}."
}

// It goes by the reports and not by the pace that's shown, since a halt can't explain too high a
// speed.
fn unlikely_pace(convoy: Convoy, now: Situation) -> Text? {
  for truck in now.column.placed {
    reports = convoy.trucks[unicode.name_key(truck.name)].reports
    if report.speed_over(unlikely_speed, truck.fix.last_report, reports) is some(speed) {
      return "{truck.name}'s reports mean {wording.km_per_hour(speed)}. Is one of them wrong?"
    }
  }

  none
}

fn wrong_removals(convoy: Convoy, moment: Moment) -> Text? {
  names = convoy.wrongly_removed(moment)
  if names.is_empty() { return none }
  "Never in the head count, so not removed: {wording.names(names)}."
}

// Call signs that were heard lately, though they were never added, or since they were removed.
fn strangers(convoy: Convoy, moment: Moment) -> Text? {
  names: List<Text> = convoy.trucks.filter_map((_, truck) => {
    last = try truck.reports.latest(moment)
    is_news = truck.membership.latest(moment).map(change => change.time < last.time) else true
    if is_news and convoy.is_fresh(last, moment) and not truck.is_counted(moment) {
      truck.name
    } else {
      none
    }
  })

  if names.is_empty() { none } else { "Heard, but not in the head count: {wording.names(names)}." }
}

// Clocks that differ by under a minute aren't worth an alert.
fn dated_ahead(app: App) -> Text? {
  if app.replay is not none { return none }
  (_, last) = try app.logbook.contents.convoy.period()
  ahead = last - app.situation.column.moment
  if ahead < 1m { return none }
  "Entries dated up to {wording.span(ahead)} from now don't count yet. Is a clock wrong?"
}

fn skipped_lines(contents: Contents) -> Text? {
  last = try contents.skipped.last()
  others = if contents.skipped.size > 1 {
    ", and {contents.skipped.size - 1} before it"
  } else {
    ""
  }

  "Skipped log line {last.line_number}{others}: {last.reason.message()}."
}
