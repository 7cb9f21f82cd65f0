// Puts each counted truck where its own reports and pace have it, as if it were alone on the road.
import unicode
import ./convoy { Convoy, Truck }
import ./estimate { Limits }
import ./hold
import ./track { Fix, Track }

// The convoy, with the limits on its estimates worked out once for one moment.
pub data Snapshot { convoy: read Convoy, moment: Moment, limits: Limits }

pub fn Snapshot.at(convoy: Convoy, moment: Moment) -> Snapshot {
  claim identical(result.convoy, convoy) and result.moment == moment
  claim identical(result.limits, hold.limits(convoy, moment))

  Snapshot { convoy, moment, limits: hold.limits(convoy, moment) }
}

pub fn Snapshot.track(self, truck: Truck) -> Track {
  claim identical(result.reports, truck.reports) and identical(result.limits, @limits)
  claim identical(result.holds, @convoy.holds) and identical(result.route, @convoy.route)

  Track { reports: truck.reports, holds: @convoy.holds, route: @convoy.route, limits: @limits }
}

// A truck that has reported, and so has a place in the column.
pub data Placed { name: Text, fix: Fix, is_silent: Bool }

// Returns the counted trucks, each where its own pace has taken it, and those with no report.
pub fn Snapshot.place_all(self) -> (List<Placed>, List<Text>) {
  claim result.0.size + result.1.size
    == @convoy.trucks.values().count(truck => truck.is_counted(@moment))
  claim result.0.size == @convoy.trucks.values().count(truck => has_position(truck, @moment))
  claim every _, truck in @convoy.trucks {
    times_named(truck.name, result.0, result.1) == Int(truck.is_counted(@moment))
  }

  claim every each in result.0 { @on_its_own(each.name) == some(each) }

  var placed = List<Placed>(), unheard = List<Text>()
  for _, truck in @convoy.trucks {
    invariant every key, each in @convoy.trucks {
      times_named(each.name, placed, unheard)
        == Int(each.is_counted(@moment) and not _rest.has(key))
    }

    invariant every each in placed { @on_its_own(each.name) == some(each) }

    // Saying so keeps the proof of how many are placed quick.
    prove truck.is_counted(@moment) or not has_position(truck, @moment)
    if not truck.is_counted(@moment) { continue }
    match @place(truck) {
      some(found) => placed.push(found)
      none => unheard.push(truck.name)
    }
  }

  (placed, unheard)
}

fn Snapshot.place(self, truck: Truck) -> Placed? {
  proved require truck.is_counted(@moment)
  proved require @convoy.trucks.get(unicode.name_key(truck.name)) is some(known)
    and identical(known, truck)
  claim (result is not none) == has_position(truck, @moment)
  claim if result is some(found) {
    found.name == truck.name and @on_its_own(found.name) == result
  }

  fix = try @track(truck).fix_at(@moment)
  Placed { name: truck.name, fix, is_silent: not @convoy.is_fresh(fix.last_report, @moment) }
}

pub spec fn has_position(truck: Truck, moment: Moment) -> Bool {
  opaque
  truck.is_counted(moment) and truck.reports.items.any(report => report.time <= moment)
}

pub spec fn times_named(name: Str, placed: [Placed], unheard: [Text]) -> Int {
  placed.count(truck => truck.name == name) + unheard.count(other => other == name)
}

// The counted truck of that name, as it would be shown if no other held it back.
pub spec fn Snapshot.on_its_own(self, name: Str) -> Placed? {
  truck = try @convoy.trucks.get(unicode.name_key(name))
  fix = try @track(truck).fix_at(@moment)
  is_silent = @moment - fix.last_report.time > @convoy.route.silent_after
  if truck.is_counted(@moment) { Placed { name: truck.name, fix, is_silent } } else { none }
}
