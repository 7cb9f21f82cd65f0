// Moving a hold on, when the place where the front was to wait turns out to be no good.
import ./column { Column }
import ./convoy { Convoy }
import ./entry { Entry }
import ./hold
import ./route { Route, Stop }
import ./verdict { Choice, Verdict }

// The time that the hold was called tells it from a later one at the same stop.
pub data Move { from: Stop, called_at: Moment, to: Stop }

// Whether the hold that it would move hasn't been lifted or replaced.
pub fn Move.is_of_standing_hold(self, convoy: Convoy, moment: Moment) -> Bool {
  convoy.holds.latest(moment) is some(order)
    and order.time == @called_at
    and order.value is some(index)
    and convoy.route.stops[index] == @from
}

// The stops that lie between the old hold and the new one.
pub fn Move.passed_over(self, route: Route, column: Column) -> List<Verdict> {
  verdict.judge(route.stops.filter(stop => @from.at < stop.at < @to.at), column)
}

pub fn Move.entry(self, time: Moment) -> Entry { Entry { time, event: :hold(@to.at) } }

// Estimates forget a hold that ends in the very second that it comes into force, so any that it had
// pulled back would leap on again. This tries the move out, and compares the two columns.
pub fn Move.takes_a_truck_forward(self, convoy: Convoy, column: Column) -> Bool {
  var moved = copy convoy
  moved.apply(@entry(column.moment)) catch _ { panic("it's to one of the route's stops") }
  shown = Map.of(column.placed, truck => (truck.name, truck.fix.position))
  Column.at(moved, column.moment).placed.any(truck => truck.fix.position > shown[truck.name])
}

// Where a hold at that stop would go, or why it can't.
pub fn next_after(held: Stop, route: Route, column: Column) -> Choice {
  claim (result is :blocked(:no_stops)) == route.stops.all(stop => stop.at <= held.at)

  verdict.choose(route.stops.filter(stop => stop.at > held.at), column)
}

pub type Offer = no_hold | stuck(Stop) | possible(Move)

// What can be done with the hold that stands at the column's moment, even if it's void.
pub fn offer(convoy: Convoy, column: Column) -> Offer {
  // **Moves.** A hold can be moved whenever a stop further on will do, and to the nearest of them.
  claim (result is :no_hold) == (hold.called_stop(convoy, column.moment) is none)
  claim if result is :possible(move) { is_right(move, convoy, column) }
  claim if result is :stuck(held) {
    hold.called_stop(convoy, column.moment) == some(held)
      and convoy.route.stops.all(stop => stop.at <= held.at or not verdict.will_do(stop, column))
  }

  order = convoy.holds.latest(column.moment) else return :no_hold
  from = convoy.route.stops[order.value else return :no_hold]
  :nearest(to) = next_after(from, convoy.route, column) else return :stuck(from)
  :possible(Move { from, called_at: order.time, to })
}

// It's from the hold that stands, to the nearest stop further on that's ahead of every truck and
// has room for them all.
spec fn is_right(move: Move, convoy: Convoy, column: Column) -> Bool {
  hold.called_stop(convoy, column.moment) == some(move.from)
    and convoy.holds.latest(column.moment)?.time == some(move.called_at)
    and convoy.route.stops.has(move.to)
    and move.to.at > move.from.at
    and verdict.will_do(move.to, column)
    and every stop in convoy.route.stops {
      if move.from.at < stop.at < move.to.at { not verdict.will_do(stop, column) }
    }
}

// No truck has to turn back for the new place, and none is left out on the road.
pub proof fn a_move_strands_no_truck(convoy: Convoy, moment: Moment) {
  require Column.at(convoy, moment) returns _

  claim if offer(convoy, Column.at(convoy, moment)) is :possible(move) {
    move.to.room >= convoy.trucks.values().count(truck => truck.is_counted(moment))
      and Column.at(convoy, moment).placed.all(truck => {
        truck.fix.position < move.to.at and truck.fix.last_report.value < move.to.at
      })
  }
}
