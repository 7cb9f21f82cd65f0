// Compares the whole situation with a slow model, which works straight from the list of entries by
// the rules in README.md, and shares no code with the program.
import ./hold_move
import ./samples { convoy_after, minute }
import ./scenes { Deed, Minute, Scene, Sign, SlowLine, SlowLines, Step }

type Model { steps: List<Step>, slow: List<SlowLine>, now: Int }

// Goes through the minutes so far, and through each one's steps in the order they were written.
fn Model.is_on(self, at_first: Bool, switch: fn(Step) -> Bool?) -> Bool {
  var is_on = at_first
  for time in 0..=@now {
    for step in @steps {
      if step.time == time { is_on = switch(step) else is_on }
    }
  }

  is_on
}

fn Model.counted(self) -> List<Sign> {
  Sign.all.filter(sign => @is_on(sign != :delta, step => {
    if step.sign == sign and step.deed is :add | :remove { step.deed is :add } else { none }
  }))
}

// The minute and the metres of the last report by that time.
fn Model.last_report(self, sign: Sign, by: Int) -> (Int, Int)? {
  for time in reverse 0..=by {
    var metres: Int? = none
    for step in @steps.filter(each => each.sign == sign and each.time == time) {
      metres = step.deed.metres() else metres
      if step.deed is :withdraw { metres = none }
    }

    if metres is some(found) { return (time, found) }
  }

  none
}

// The metres and the room of the stop where a hold stands at that time, void or not.
fn Model.hold_called(self, by: Int) -> (Int, Int)? {
  var called: (Int, Int)? = none
  for time in 0..=by {
    for step in @steps.filter(each => each.time == time) {
      if step.deed is :hold { called = (30_000, 3) }
      if step.deed is :hold_at_ford { called = (20_000, 2) }
      if step.deed is :hold_at_bridge { called = (60_000, 9) }
      if step.deed is :lift { called = none }
    }
  }

  called
}

fn Model.held_at(self) -> Int? {
  (at, room) = try @hold_called(@now)
  is_passed = @counted().any(sign => (@last_report(sign, @now)?.1 else 0) > at + 200)
  if is_passed or @counted().size > room { none } else { at }
}

// The place of a hold that was in force until it was lifted or replaced in that minute.
fn Model.let_go_from(self, time: Int) -> Int? {
  is_ended = @steps.any(step => {
    step.time == time and step.deed is :hold | :hold_at_ford | :hold_at_bridge | :lift
  })

  if is_ended { Model { ..self, now: time - 1 }.held_at() } else { none }
}

fn Model.is_heard(self, sign: Sign) -> Bool {
  @last_report(sign, @now) is some((time, _)) and @now - time <= 10
}

// Whether the last report by that time is a standing report.
fn Model.stands(self, sign: Sign, by: Int) -> Bool {
  (time, metres) = @last_report(sign, by) else panic("it has reported")
  if @hold_called(time) is some((at, _)) and (metres - at).abs() <= 200 { return true }
  (earlier_time, earlier_metres) = @last_report(sign, time - 3) else return false
  (metres - earlier_metres) * 60 / (time - earlier_time) < 1000
}

// In metres an hour, 0 if it's stopped, or none if it isn't known.
fn Model.pace(self, sign: Sign, by: Int) -> Int? {
  if @stands(sign, by) { return 0 }
  (time, metres) = @last_report(sign, by) else panic("it has reported")
  (earlier_time, earlier_metres) = try @last_report(sign, time - 3)
  for between in earlier_time..time {
    if @stands(sign, between) { return none }
  }

  (metres - earlier_metres) * 60 / (time - earlier_time)
}

fn Model.planned(self, place: Int) -> Int { scenes.planned_at(@slow, @now, place) }

// The next place where the planned speed is different, or else `limit`.
fn Model.piece_end(self, place: Int, limit: Int) -> Int {
  var end = limit
  for line in @slow {
    for edge in [line.from * 1000, (line.from + line.km) * 1000] {
      if place < edge < end and @planned(edge) != @planned(place) { end = edge }
    }
  }

  end
}

// As metres an hour on good road. The planned time is exact, in 168ths of a 30,000th of an hour.
fn Model.share(self, sign: Sign, by: Int) -> Int? {
  if (try @pace(sign, by)) == 0 { return 0 }
  (time, metres) = try @last_report(sign, by)
  var (earlier_time, place) = try @last_report(sign, time - 3)
  var planned_time = 0
  while place < metres {
    end = @piece_end(place, metres)
    planned_time += (end - place) * 168 * 30_000 / @planned(place)
    place = end
  }

  planned_time * 60 / (168 * (time - earlier_time))
}

// The measured pace and the share of a truck that's moving.
fn Model.gait(self, sign: Sign, by: Int) -> (Int, Int)? {
  pace = try @pace(sign, by)
  if pace == 0 { none } else { (pace, try @share(sign, by)) }
}

fn Model.speed(self, gait: (Int, Int)?, place: Int) -> Int {
  planned = @planned(place)
  (pace, share) = gait else return planned
  [pace, planned, (share * planned).ceil_div(30_000)].sorted()[1]
}

fn Model.drive(self, gait: (Int, Int)?, from: Int, minutes: Int) -> Int {
  var place = from, micros = minutes * 60_000_000
  while place < 100_000 {
    (end, speed) = (@piece_end(place, 100_000), @speed(gait, place))
    metres = speed * micros / 3_600_000_000
    if place + metres < end { return place + metres }
    micros -= (end - place) * 3_600_000_000 / speed
    place = end
  }

  place
}

// Drives the truck on from its report until `at`. Each hold that has ended by `as_of` puts it back
// to where it was held, if it had got that far, and it starts again from there.
fn Model.reckoned(self, sign: Sign, at: Int, as_of: Int) -> Int? {
  (time, metres) = try @last_report(sign, at)
  if @stands(sign, at) { return metres }
  gait = @gait(sign, at)
  var start = metres, started = time
  for next in time + 1..=as_of {
    if @let_go_from(next) is some(stop)
        and metres <= stop + 200
        and @drive(gait, start, min(next, at) - started) >= max(metres, stop) {
      (start, started) = (max(metres, stop), min(next, at))
    }
  }

  max(metres, min(@held_at() else 100_000, @drive(gait, start, at - started)))
}

fn Model.position(self, sign: Sign) -> Int? {
  (time, metres) = try @last_report(sign, @now)
  var position = try @reckoned(sign, @now, @now)
  if @is_heard(sign) { return position }
  for other in @counted()
      .filter(each => @last_report(each, @now) is some((later, _)) and later > time) {
    if (@reckoned(other, time, time) is some(then) and then >= metres)
        or @has_caught_up(other, sign, time) {
      position = max(metres, min(position, try @position(other)))
    }
  }

  position
}

// From the front. In one place, the heard trucks come first, and then the one that was heard later.
fn Model.order(self) -> List<Sign> {
  @counted().filter(sign => @position(sign) is not none).sorted_by(sign => {
    heard_at = if @is_heard(sign) { @now } else { @last_report(sign, @now)?.0 else 0 }
    (-(@position(sign) else 0), -heard_at)
  })
}

// Since that minute, `other` has reported from as far as `sign` was reckoned to be.
fn Model.has_caught_up(self, other: Sign, sign: Sign, since: Int) -> Bool {
  for time in since + 1..=@now {
    if @last_report(other, time) is some((reported, metres))
        and reported == time
        and @reckoned(sign, time, @now) is some(then)
        and metres >= then {
      return true
    }
  }

  false
}

// Passes a message on until it can go no further.
fn Model.can_reach(self, from: Sign, to: Sign) -> Bool {
  heard = @counted().filter(sign => @is_heard(sign))
  var reached = heard.filter(sign => sign == from)
  for _ in heard {
    reached = heard.filter(next => reached.any(sign => {
      ((@position(sign) else 0) - (@position(next) else 0)).abs() <= 4000
    }))
  }

  reached.has(to)
}

fn Model.place(self) -> Int? {
  front = try @counted().filter_map(sign => @position(sign)).max()
  if @held_at() is some(at) { return at }
  for (at, room) in [(20_000, 2), (30_000, 3), (60_000, 9)] {
    if at > front and room >= @counted().size { return at }
  }

  none
}

// The stop that the hold would be moved from, and the one that it would go to.
fn Model.move(self) -> (Int, Int)? {
  (held, _) = try @hold_called(@now)
  for (at, room) in [(20_000, 2), (30_000, 3), (60_000, 9)] {
    is_reached = @counted().any(sign => @position(sign) is some(metres) and metres >= at)
    if at > held and not is_reached and room >= @counted().size { return (held, at) }
  }

  none
}

fn Model.ms_to(self, sign: Sign, place: Int) -> Int? {
  var position = try @position(sign), micros = 0
  if place - position <= 200 { return 0 }
  gait = @gait(sign, @now)
  loop {
    (end, speed) = (@piece_end(position, place), @speed(gait, position))
    if end == place {
      return (micros * speed + (end - position) * 3_600_000_000).ceil_div(speed * 1000)
    }

    micros += (end - position) * 3_600_000_000 / speed
    position = end
  }
}

// `order` is the column's, from the front.
fn Model.pace_setter(self, order: [Sign]) -> Sign? {
  goal = @held_at() else 100_000
  driving = order.filter(sign => @position(sign) is some(metres) and goal - metres > 200)
  least = try driving.filter_map(sign => @share(sign, @now)).min()
  driving.first_where(sign => @share(sign, @now) == some(least))
}

// In the order of their call signs.
fn Model.doubts(self, leader: Sign, place: Int) -> List<Sign> {
  @counted().filter(sign => {
    (_, metres) = @last_report(sign, @now) else return true
    sign != leader and place - metres > 200 and (@stands(sign, @now) or not @is_heard(sign))
  })
}

fn sign_of(name: Str) -> Sign {
  Sign.from_name(name.lower_ascii()) else panic("it's one of the four")
}

test "the situation agrees with a slow model" (steps: List<Step>, at: Minute) {
  expect_agreement(steps, at)
}

test "the situation agrees with a slow model when every truck is on the road" (scene: Scene) {
  for at in 0..=30 by 3 { expect_agreement(scene.steps(), at) }
}

type Order = farm | bridge | lift
type Orders = List<(Minute, Order)> where it.size <= 4

table deed_for(order: Order) -> Deed {
  :farm   => :hold
  :bridge => :hold_at_bridge
  :lift   => :lift
}

test "the situation agrees with a slow model as holds come and go" (scene: Scene, orders: Orders) {
  steps = orders.map(((time, order)) => Step { time, sign: :alpha, deed: deed_for(order) })
  for at in [15, 30, 45] { expect_agreement(scene.steps() + steps, at) }
}

test "the situation agrees with a slow model where the road is slow" (
  scene: Scene,
  orders: Orders,
  slow: SlowLines,
) {
  steps = orders.map(((time, order)) => Step { time, sign: :alpha, deed: deed_for(order) })
  for at in [8, 15, 30, 45] { expect_agreement(scene.steps() + steps, at, slow) }
}

fn expect_agreement(steps: List<Step>, at: Int, slow: [SlowLine] = []) {
  model = Model { steps, slow, now: at }
  lines = steps.map(step => step.line()) + slow.map(given => given.line())
  convoy = convoy_after(lines)
  now = Situation.at(convoy, minute(at))
  signs = now.column.placed.map(truck => sign_of(truck.name))

  unheard = now.column.unheard.map(name => sign_of(name))
  expect (signs + unheard).sorted_by(sign => Int(sign)) == model.counted()
  expect unheard.all(sign => model.position(sign) is none)

  expect signs == model.order()
  for index, truck in now.column.placed {
    expect model.position(signs[index]) == some(truck.fix.position)
    expect truck.fix.pace.measured().map(speed => Int(speed)) == model.pace(signs[index], at)
    expect truck.fix.pace.share().map(share => Int(share)) == model.share(signs[index], at)
    expect truck.is_silent != model.is_heard(signs[index])
    expect truck.fix.is_estimate == (model.last_report(signs[index], at)?.0 != some(at))
    for other, link in now.links {
      expect model.can_reach(signs[index], signs[other])
        == (link is not none and link?.group == now.links[index]?.group)
    }
  }

  expect now.pace_setter.map(index => signs[index]) == model.pace_setter(signs)
  expect now.advice.stop().map(stop => Int(stop.at)) == model.place()
  if now.advice is :regroup(stop, wait) | :holding(stop, wait) {
    due = signs.filter_map(sign => model.ms_to(sign, stop.at))
    expect wait.leader_due_in.ms() == due[0] and some(due[0] + wait.length.ms()) == due.max()
    expect some(wait.last_truck) == due.find_last_where(ms => some(ms) == due.max())
    expect wait.doubtful.sorted().map(name => sign_of(name)) == model.doubts(signs[0], stop.at)
  }

  match hold_move.offer(convoy, now.column) {
    :no_hold => expect model.hold_called(at) is none
    :stuck(_) => expect model.hold_called(at) is not none and model.move() is none
    :possible(move) => expect model.move() == some((Int(move.from.at), Int(move.to.at)))
  }
}
