// Everything that the screen says about the convoy, worked out for one moment.
import ./column { Column, is_pace_setter }
import ./convoy { Convoy }
import ./hold { Hold }
import ./radio { Link }
import ./regroup { Wait }
import ./road { Road }
import ./route { Stop }
import ./verdict { Obstacle }

pub type Advice = no_reports | no_place(Obstacle) | regroup(Stop, Wait) | holding(Stop, Wait)

pub fn Advice.stop(self) -> Stop? {
  match self {
    :regroup(stop, _) | :holding(stop, _) => stop
    :no_reports | :no_place(_) => none
  }
}

// `links` has an item for each of the column's placed trucks, and `pace_setter` is one's index.
pub data Situation {
  road: Road,
  column: Column,
  links: List<Link?>,
  pace_setter: Size?,
  removed: List<Text>,
  hold: Hold?,
  advice: Advice,
}

pub fn Situation.at(convoy: Convoy, moment: Moment) -> Situation {
  claim identical(result.road, convoy.road_at(moment))
  claim identical(result.column, Column.at(convoy, moment))
  claim result.links.size == result.column.placed.size
    and radio.are_right(result.links, result.column.placed, convoy.route.radio_range)

  claim radio.are_gaps_right(result.links, result.column.placed)

  // **Splits.** The headline has the true number of groups, and "together" means every truck.
  claim is_headline_right(result.cohesion(), result.column, convoy.route.radio_range)

  claim is_pace_setter(result.pace_setter, result.column.placed, hold.goal(convoy, moment))

  // A truck that has done as it was told, and parked at the hold, is never blamed for the pace.
  claim if result.advice is :holding(stop, _) and result.pace_setter is some(index) {
    result.column.placed[index].fix.last_report.value < stop.at - 200
  }

  // **Regrouping.** The place has room for the whole head count, and is ahead of every truck, both
  // where it's estimated to be and where it last said that it was.
  claim if result.advice is :regroup(stop, _) {
    convoy.route.stops.has(stop)
      and stop.room >= convoy.trucks.values().count(truck => truck.is_counted(moment))
      and result.column.placed.all(truck => {
        truck.fix.position < stop.at and truck.fix.last_report.value < stop.at
      })
  }

  claim if result.advice is :regroup(chosen, _) {
    every stop in convoy.route.stops {
      if verdict.will_do(stop, result.column) { chosen.at <= stop.at }
    }
  }

  claim if result.advice is :regroup(stop, wait) | :holding(stop, wait) {
    wait == regroup.wait_at(stop.at, result.column, result.road)
  }

  claim if result.advice is :holding(stop, _) {
    result.hold is some(Hold { stop: held, standing: :in_force })
      and held == stop
      and stop.room >= convoy.trucks.values().count(truck => truck.is_counted(moment))
  }

  // **Holds.** The front is held just while a hold stands and isn't void.
  claim result.hold == Hold.at(convoy, moment)
  claim (result.advice is :holding(_, _))
    == (not result.column.placed.is_empty()
      and hold.called_stop(convoy, moment) is some(stop)
      and not hold.is_void(stop, convoy, moment))

  claim if result.advice is :no_place(obstacle) {
    not convoy.route.stops.any(stop => verdict.will_do(stop, result.column))
      and verdict.choose(convoy.route.stops, result.column) == :blocked(obstacle)
  }

  claim result.removed == convoy.removed(moment)
  claim (result.advice is :no_reports) == result.column.placed.is_empty()

  road = convoy.road_at(moment)
  column = Column.at(convoy, moment)
  Situation {
    links: radio.links(column, convoy.route.radio_range),
    pace_setter: column.pace_setter(hold.goal(convoy, moment)),
    removed: convoy.removed(moment),
    hold: Hold.at(convoy, moment),
    advice: advise(convoy, column, road),
    road,
    column,
  }
}

fn advise(convoy: Convoy, column: Column, road: Road) -> Advice {
  if column.placed.is_empty() { return :no_reports }
  if hold.stop_in_force(convoy, column.moment) is some(held) {
    return :holding(held, regroup.wait_at(held.at, column, road))
  }

  match verdict.choose(convoy.route.stops, column) {
    :nearest(stop) => :regroup(stop, regroup.wait_at(stop.at, column, road))
    :blocked(obstacle) => :no_place(obstacle)
  }
}

// The convoy is only `together` when every truck is heard. With one group and a truck that isn't,
// it's `unsure`.
pub type Cohesion = no_contact | together | unsure | split(Int)

pub fn Situation.cohesion(self) -> Cohesion {
  match radio.group_count(@links) {
    0 => :no_contact
    1 => if @column.unheard.is_empty() and @silent_count() == 0 { :together } else { :unsure }
    count => :split(count)
  }
}

spec fn is_headline_right(cohesion: Cohesion, column: Column, range: Int) -> Bool {
  groups = radio.fronts_among(column.placed, column.placed.size, range)
  is_everyone_heard = column.unheard.is_empty() and column.placed.all(truck => not truck.is_silent)
  match cohesion {
    :no_contact => groups == 0
    :together => groups == 1 and is_everyone_heard
    :unsure => groups == 1 and not is_everyone_heard
    :split(count) => groups > 1 and count == groups
  }
}

pub fn Situation.silent_count(self) -> Int { @column.placed.count(truck => truck.is_silent) }
