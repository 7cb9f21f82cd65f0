// The state of the interface, and what the coordinator can do to it.
import unicode
import zone { Zone }
import ./entry { Entry }
import ./hold { Hold }
import ./hold_move { Move }
import ./logbook { Logbook }
import ./replay { Replay }
import ./report { Report }
import ./route { Route, Stop }
import ./situation { Situation }
import ./stretch { Stretch }
import ./typed_report
import ./verdict
import ./wording

// A question's answer is an entry in the log. It names its truck, since the table may change
// underneath it.
pub type Question =
  | report(Text)
  | withdraw(Text, Report)
  | remove(Text)
  | add
  | hold(Stop)
  | lift_hold(Stop)
  | move_hold(Move)
  | slow

// `cannot_move` explains why the hold at that stop stays there, and takes no answer.
pub type Dialog = question(Question) | cannot_move(Stop)

type Refusal { reason: Text }

pub type App {
  pub readonly logbook: Logbook,
  pub readonly local: Zone,
  pub readonly situation: Situation,
  // A replay has its own clock, and adds nothing to the log.
  pub replay: Replay? = none,
  // Why the log couldn't be read, the last time that it was tried.
  pub readonly log_problem: Text? = none,
  // The selection is a name, so it stays on its truck when the order changes.
  selected: Text = "",
  pub readonly dialog: Dialog? = none,
  pub shows_legend: Bool = false,
  pub typed: Text = "",
  // Why the question's last answer wasn't accepted.
  pub readonly refusal: Text = "",
}

pub fn App.new(take logbook: Logbook, take local: Zone, now: Moment) -> App {
  situation = Situation.at(logbook.contents.convoy, now.round_down(1s))
  App { logbook, local, situation }
}

// Returns none if the log has nothing to replay.
pub fn App.replaying(take logbook: Logbook, take local: Zone) -> App? {
  (start, end) = try logbook.contents.convoy.period()
  App { ..App.new(logbook, local, start), replay: Replay.new(start, end) }
}

pub fn App.route(self) -> read Route { @logbook.contents.convoy.route }

// Reads what's new in the log, and moves the display on to now, or to the replay's moment.
pub fn App.update(edit self, now: Moment) {
  // **One moment.** What's shown is never left over from an earlier moment, or an earlier log.
  claim identical(
    @situation,
    Situation.at(@logbook.contents.convoy, (@replay?.moment else now).round_down(1s)),
  )

  @log_problem = none
  @logbook.refresh() catch e { @log_problem = "{e}" }
  moment = @replay?.moment else now
  @situation = Situation.at(@logbook.contents.convoy, moment.round_down(1s))
}

// The rows of the table: the column from the front, and then the trucks that have never reported.
pub fn App.row_names(self) -> List<Text> {
  @situation.column.placed.map(truck => truck.name) + @situation.column.unheard
}

pub fn App.selected_row(self) -> Size { @row_names().find(@selected) else 0 }

pub fn App.select_row(edit self, row: Size) {
  if @row_names().get(row) is some(name) { @selected = name }
}

fn App.selected_name(self) -> Text? { @row_names().get(@selected_row()) }

fn App.open(edit self, take dialog: Dialog, typed: Str = "") {
  (@dialog, @typed, @refusal) = (some(dialog), Text(typed), "")
}

fn App.ask(edit self, take question: Question, typed: Str = "") {
  @open(:question(question), typed)
}

pub fn App.close_dialog(edit self) { @dialog = none }

pub fn App.ask_for_report(edit self, typed: Str) {
  if @selected_name() is some(name) { @ask(:report(name), typed) }
}

pub fn App.ask_to_withdraw(edit self) {
  truck = @situation.column.placed.get(@selected_row()) else return
  @ask(:withdraw(truck.name, truck.fix.last_report))
}

pub fn App.ask_to_remove(edit self) {
  if @selected_name() is some(name) { @ask(:remove(name)) }
}

pub fn App.ask_to_add(edit self) { @ask(:add) }

pub fn App.ask_about_slow_road(edit self) { @ask(:slow) }

pub fn App.ask_about_hold(edit self) {
  if @situation.hold is some(called) { return @ask(:lift_hold(called.stop)) }
  if @situation.advice is :regroup(stop, _) { @ask(:hold(stop)) }
}

pub fn App.ask_to_move_hold(edit self) {
  // **Moves.** The question names the hold that stands, and the stop that it may go to.
  claim match hold_move.offer(@logbook.contents.convoy, @situation.column) {
    :no_hold => @dialog == old @dialog
    :stuck(held) => @dialog == some(:cannot_move(held))
    :possible(move) => @dialog == some(:question(:move_hold(move)))
  }

  match hold_move.offer(@logbook.contents.convoy, @situation.column) {
    :no_hold => {}
    :stuck(held) => @open(:cannot_move(held))
    :possible(move) => @ask(:move_hold(move))
  }
}

// A question only closes once its answer is in the log. While that's locked, `is_cancelled` says
// whether the coordinator has given up.
pub fn App.confirm(edit self, now: Moment, is_cancelled: fn() -> Bool) {
  // **Saving.** It closes just when the entry has been saved, and that's the answer's entry.
  claim (old @dialog is not none and @dialog is none) == Logbook.add returned _
  claim before Logbook.add(_, saved, _) { last App.answer returned answer and answer == saved }

  // The answer is checked against the log as it is now, and not as the screen last showed it.
  claim before App.answer(_, _) {
    App.update(now: now) returned _ and last Logbook.refresh returned _
  }

  // A question that stays open says why.
  claim if @dialog is some(:question(_)) { not @refusal.is_empty() }

  some(:question(question)) = copy @dialog else return
  @update(now)

  // Adding to a log that has vanished would begin a new one, and forget the journey so far.
  if @log_problem is some(problem) {
    @refusal = "Not saved: {problem}"
    return
  }

  answer = @answer(question) catch refusal {
    @refusal = refusal.reason
    return
  }

  @logbook.add(answer, is_cancelled) catch e {
    @refusal = "Not saved: {e}"
    return
  }

  @close_dialog()
  @update(now)
}

fn App.answer(self, question: Question) -> Entry {
  // **Questions.** The entry does what the question said, to the convoy as it now is.
  claim if succeeds { @is_what_was_asked(result, question) }

  // A question that takes y is only refused if what it names has gone, or a truck would leap.
  claim if question is not :report(_) | :add | :slow { fails == not @still_applies(question) }

  // The convoy has driven on while the question was open, and others may have added to the log.
  (convoy, now) = (@logbook.contents.convoy, @situation.column.moment)
  match question {
    :report(name) => {
      report = typed_report.parse(@typed, @route().length, now, @local) catch mistake {
        fail Refusal { reason: mistake.message }
      }

      Entry { time: report.time, event: :truck(name, :report(report.value)) }
    }
    :withdraw(name, report) => {
      if convoy.trucks.get(unicode.name_key(name))?.reports.latest(report.time) != some(report) {
        fail Refusal { reason: "That report has already been replaced or withdrawn." }
      }

      Entry { time: report.time, event: :truck(name, :withdrawn) }
    }
    :remove(name) => Entry { time: now, event: :truck(name, :removed) }
    :add => Entry { time: now, event: :truck(@new_call_sign(), :added) }
    :hold(stop) => {
      if @situation.advice.stop() != some(stop) { fail @no_longer(stop, "the place to regroup") }

      Entry { time: now, event: :hold(stop.at) }
    }
    :lift_hold(stop) => {
      if Hold.at(convoy, now)?.stop != some(stop) { fail hold_has_ended(stop) }
      Entry { time: now, event: :hold_lifted }
    }
    :move_hold(move) => {
      if not move.is_of_standing_hold(convoy, now) { fail hold_has_ended(move.from) }
      if hold_move.offer(convoy, @situation.column) != :possible(move) {
        fail @no_longer(move.to, "the next stop that will do")
      }

      if move.takes_a_truck_forward(convoy, @situation.column) {
        fail Refusal { reason: "The hold has only just taken effect. Try again in a second." }
      }

      move.entry(now)
    }
    :slow => Entry { time: now, event: :slow(@typed_stretch()) }
  }
}

spec fn App.is_what_was_asked(self, entry: Entry, question: Question) -> Bool {
  is_now = entry.time == @situation.column.moment
  @still_applies(question) and match entry.event {
    :truck(name, :report(_)) => question == :report(name)
    :truck(name, :withdrawn) =>
      question is :withdraw(asked, report) and asked == name and report.time == entry.time
    :truck(name, :removed) => question == :remove(name) and is_now
    :truck(_, :added) => question is :add and is_now
    :hold(place) => is_now and match question {
      :hold(stop) => stop.at == place
      :move_hold(move) => move.to.at == place and place > move.from.at
      else => false
    }
    :hold_lifted => question is :lift_hold(_) and is_now
    :slow(given) => question is :slow
      and is_now
      and given.to <= @route().length
      and given.speed <= @route().usual_speed
  }
}

// The report, the advice or the hold that the question names is still the one that stands. A move
// also has to leave every truck where it is, or further back.
spec fn App.still_applies(self, question: Question) -> Bool {
  convoy = @logbook.contents.convoy
  match question {
    :withdraw(name, report) =>
      convoy.trucks.get(unicode.name_key(name)) is some(truck) and truck.reports.items.has(report)
    :hold(stop) => @situation.advice.stop() == some(stop)
    :lift_hold(stop) => hold.called_stop(convoy, @situation.column.moment) == some(stop)
    :move_hold(move) => hold_move.offer(convoy, @situation.column) == :possible(move)
      and not move.takes_a_truck_forward(convoy, @situation.column)
    :report(_) | :remove(_) | :add | :slow => true
  }
}

fn App.new_call_sign(self) -> Text {
  [name] = unicode.words(@typed) else fail Refusal { reason: "A call sign is one word." }
  if @row_names().any(counted => unicode.name_key(counted) == unicode.name_key(name)) {
    fail Refusal { reason: "{name} is already in the head count." }
  }

  name
}

fn App.typed_stretch(self) -> Stretch {
  [from, to, speed] = unicode.words(@typed)
    else fail Refusal { reason: "Type three numbers: the start, the end and the speed." }
  given = stretch.parse(from, to, speed) catch flaw { fail refusal_for(flaw) }
  if given.flaw_on(@route()) is some(flaw) { fail refusal_for(flaw) }
  given
}

fn App.no_longer(self, stop: Stop, role: Str) -> Refusal {
  Refusal { reason: wording.no_longer(stop, role, verdict.choose([stop], @situation.column)) }
}

fn hold_has_ended(stop: Stop) -> Refusal {
  Refusal { reason: "The hold at {stop.name} has already been lifted or replaced." }
}

fn refusal_for(flaw: stretch.Flaw) -> Refusal { Refusal { reason: "Not saved: {flaw.message}." } }
