// The state of the interface, and what the coordinator can do to it.
import unicode
import zone { Zone }
import ./entry { Entry }
import ./logbook { Logbook }
import ./replay { Replay }
import ./route { Route, Stop }
import ./situation { Situation }
import ./track { Report }
import ./typed_report

// A question that's open. It names its truck, since the table may change underneath it.
pub type Dialog =
  | report(Text)
  | withdraw(Text, Report)
  | remove(Text)
  | add
  | hold(Stop)
  | lift_hold(Stop)

type Refusal { reason: Text }

pub type App {
  pub readonly logbook: Logbook,
  pub readonly local: Zone,
  pub readonly situation: Situation,
  // A replay has its own clock, and adds nothing to the log.
  pub replay: Replay? = none,
  // Why the log couldn't be read, the last time that it was tried.
  pub readonly log_problem: Text? = none,
  // The selection is a name, so it stays on its truck when the order changes.
  selected: Text = "",
  pub readonly dialog: Dialog? = none,
  pub shows_legend: Bool = false,
  pub typed: Text = "",
  // Why the dialog's last answer wasn't accepted.
  pub readonly refusal: Text = "",
}

pub fn App.new(take logbook: Logbook, take local: Zone, now: Moment) -> App {
  situation = Situation.at(logbook.contents.convoy, now.round_down(1s))
  App { logbook, local, situation }
}

// Returns none if the log has nothing to replay.
pub fn App.replaying(take logbook: Logbook, take local: Zone) -> App? {
  (start, end) = try logbook.contents.convoy.period()
  App { ..App.new(logbook, local, start), replay: Replay.new(start, end) }
}

pub fn App.route(self) -> read Route { @logbook.contents.convoy.route }

// Reads what's new in the log, and moves the display on to now, or to the replay's moment.
pub fn App.update(edit self, now: Moment) {
  @log_problem = none
  @logbook.refresh() catch e { @log_problem = "{e}" }
  moment = @replay?.moment else now
  @situation = Situation.at(@logbook.contents.convoy, moment.round_down(1s))
}

// The rows of the table: the column from the front, and then the trucks that have never reported.
pub fn App.row_names(self) -> List<Text> {
  @situation.column.placed.map(truck => truck.name) + @situation.column.unheard
}

pub fn App.selected_row(self) -> Size { @row_names().find(@selected) else 0 }

pub fn App.select_row(edit self, row: Size) {
  if @row_names().get(row) is some(name) { @selected = name }
}

fn App.selected_name(self) -> Text? { @row_names().get(@selected_row()) }

fn App.open(edit self, take dialog: Dialog, typed: Str = "") {
  (@dialog, @typed, @refusal) = (some(dialog), Text(typed), "")
}

pub fn App.close_dialog(edit self) { @dialog = none }

pub fn App.ask_for_report(edit self, typed: Str) {
  if @selected_name() is some(name) { @open(:report(name), typed) }
}

pub fn App.ask_to_withdraw(edit self) {
  truck = @situation.column.placed.get(@selected_row()) else return
  @open(:withdraw(truck.name, truck.fix.last_report))
}

pub fn App.ask_to_remove(edit self) {
  if @selected_name() is some(name) { @open(:remove(name)) }
}

pub fn App.ask_to_add(edit self) { @open(:add) }

pub fn App.ask_about_hold(edit self) {
  if @situation.hold is some(called) { return @open(:lift_hold(called.stop)) }
  if @situation.advice is :regroup(stop, _) { @open(:hold(stop)) }
}

// The dialog only closes once its answer is in the log.
pub fn App.confirm(edit self, now: Moment) {
  // **Saving.** It closes just when the entry has been saved, and that's the answer's entry.
  claim (old @dialog is not none and @dialog is none) == Logbook.add returned _
  claim before Logbook.add(_, saved) { last App.answer returned answer and answer == saved }

  dialog = @dialog else return
  @update(now)

  // Adding to a log that has vanished would begin a new one, and forget the journey so far.
  if @log_problem is some(problem) {
    @refusal = "Not saved: {problem}"
    return
  }

  answer = @answer(dialog) catch refusal {
    @refusal = refusal.reason
    return
  }

  @logbook.add(answer) catch e {
    @refusal = "Not saved: {e}"
    return
  }

  @close_dialog()
  @update(now)
}

fn App.answer(self, dialog: Dialog) -> Entry {
  // **Head count.** Only the question about removing a truck can lead to its removal.
  claim if succeeds and result.event is :truck(name, :removed) { dialog == :remove(name) }

  now = @situation.column.moment
  match dialog {
    :report(name) => {
      report = typed_report.parse(@typed, @route().length, now, @local) catch mistake {
        fail Refusal { reason: mistake.message }
      }

      Entry { time: report.time, event: :truck(name, :report(report.value)) }
    }
    :withdraw(name, report) => Entry { time: report.time, event: :truck(name, :withdrawn) }
    :remove(name) => Entry { time: now, event: :truck(name, :removed) }
    :add => Entry { time: now, event: :truck(@new_call_sign(), :added) }
    :hold(stop) => {
      // The convoy has driven on while the question was open.
      if @situation.advice.stop() != some(stop) {
        fail Refusal { reason: "{stop.name} is no longer the place to regroup." }
      }

      Entry { time: now, event: :hold(stop.at) }
    }
    :lift_hold(_) => Entry { time: now, event: :hold_lifted }
  }
}

fn App.new_call_sign(self) -> Text {
  [name] = unicode.words(@typed) else fail Refusal { reason: "A call sign is one word." }
  if @row_names().any(counted => unicode.name_key(counted) == unicode.name_key(name)) {
    fail Refusal { reason: "{name} is already in the head count." }
  }

  name
}
