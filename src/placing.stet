// Puts each counted truck where its own reports and pace have it, as if it were alone on the road.
import unicode
import ./convoy { Convoy, Truck }
import ./estimate { Limits }
import ./track { Fix }

// A truck that has reported, and so has a place in the column.
pub data Placed { name: Text, fix: Fix, is_silent: Bool }

// Returns the counted trucks, each where its own pace has taken it, and those with no report.
pub fn place_all(convoy: Convoy, moment: Moment, limits: Limits) -> (List<Placed>, List<Text>) {
  claim result.0.size + result.1.size
    == convoy.trucks.values().count(truck => truck.is_counted(moment))
  claim result.0.size == convoy.trucks.values().count(truck => has_position(truck, moment))
  claim every _, truck in convoy.trucks {
    times_named(truck.name, result.0, result.1) == Int(truck.is_counted(moment))
  }

  claim every each in result.0 { on_its_own(each.name, convoy, moment, limits) == some(each) }

  var placed = List<Placed>(), unheard = List<Text>()
  for _, truck in convoy.trucks {
    invariant every key, each in convoy.trucks {
      times_named(each.name, placed, unheard) == Int(each.is_counted(moment) and not _rest.has(key))
    }

    invariant every each in placed { on_its_own(each.name, convoy, moment, limits) == some(each) }

    // Saying so keeps the proof of how many are placed quick.
    prove truck.is_counted(moment) or not has_position(truck, moment)
    if not truck.is_counted(moment) { continue }
    match place(convoy, truck, moment, limits) {
      some(found) => placed.push(found)
      none => unheard.push(truck.name)
    }
  }

  (placed, unheard)
}

fn place(convoy: Convoy, truck: Truck, moment: Moment, limits: Limits) -> Placed? {
  proved require truck.is_counted(moment)
  proved require convoy.trucks.get(unicode.name_key(truck.name)) is some(known)
    and identical(known, truck)
  claim (result is not none) == has_position(truck, moment)
  claim if result is some(found) {
    found.name == truck.name and on_its_own(found.name, convoy, moment, limits) == result
  }

  fix = try track.fix_at(truck.reports, moment, convoy.holds, convoy.route, limits)
  Placed { name: truck.name, fix, is_silent: not convoy.is_fresh(fix.last_report, moment) }
}

pub spec fn has_position(truck: Truck, moment: Moment) -> Bool {
  opaque
  truck.is_counted(moment) and truck.reports.items.any(report => report.time <= moment)
}

pub spec fn times_named(name: Str, placed: [Placed], unheard: [Text]) -> Int {
  placed.count(truck => truck.name == name) + unheard.count(other => other == name)
}

// The counted truck of that name, as it would be shown if no other held it back.
pub spec fn on_its_own(name: Str, convoy: Convoy, moment: Moment, limits: Limits) -> Placed? {
  truck = try convoy.trucks.get(unicode.name_key(name))
  fix = try track.fix_at(truck.reports, moment, convoy.holds, convoy.route, limits)
  is_silent = moment - fix.last_report.time > convoy.route.silent_after
  if truck.is_counted(moment) { Placed { name: truck.name, fix, is_silent } } else { none }
}
