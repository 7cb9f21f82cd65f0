// All that's known about the convoy: the route, and everything that the log has said.
import unicode
import ./entry { BadEntry, Entry, News }
import ./report { Report }
import ./road { Road }
import ./route { Route }
import ./stretch { Stretch }
import ./timeline { Dated, Timeline }
import ./track { Holds }
import ./units { Metres }

pub type Truck {
  pub readonly name: Text,
  // Whether the route's file names it. Other call signs are kept too, so that a truck that's added
  // late has its earlier reports.
  pub readonly is_listed: Bool,
  pub readonly reports: Timeline<Metres> = Timeline.new(),
  // True from when it's added, and false from when it's removed.
  pub readonly membership: Timeline<Bool> = Timeline.new(),
}

pub fn Truck.is_counted(self, moment: Moment) -> Bool {
  // **Head count.** Time alone never takes a truck out: that needs a removal in the meantime.
  claim if @is_listed and @membership.items.all(change => change.value or change.time > moment) {
    result
  }

  claim every joined in @membership.items {
    if joined.value and joined.time <= moment and not @is_removed_between(joined.time, moment) {
      result
    }
  }

  // Nor is a truck counted unless it was listed or added, and hasn't been removed since.
  claim if result {
    (@is_listed and @membership.items.all(change => change.value or change.time > moment))
      or any joined in @membership.items {
        joined.value and joined.time <= moment and not @is_removed_between(joined.time, moment)
      }
  }

  @membership.latest(moment)?.value else @is_listed
}

// Whether it had been listed or added by then.
fn Truck.has_joined(self, moment: Moment) -> Bool {
  claim result == @has_been_counted(moment)

  @is_listed or @membership.items.any(change => change.value and change.time <= moment)
}

spec fn Truck.has_been_counted(self, moment: Moment) -> Bool {
  @is_listed
    or any change in @membership.items { change.time <= moment and @is_counted(change.time) }
}

spec fn Truck.is_removed_between(self, from: Moment, to: Moment) -> Bool {
  @membership.items.any(change => not change.value and from <= change.time <= to)
}

fn Truck.apply(edit self, time: Moment, news: News) {
  claim if news is not :removed {
    every moment: Moment {
      if (old self).is_counted(moment) { @is_counted(moment) }
    }
  }

  claim @has_taken_in(time, news, old self)

  match news {
    :report(position) => @reports.put(time, position)
    :withdrawn => @reports.remove(time)
    :removed => @membership.put(time, false)
    :added => @membership.put(time, true)
  }
}

// The news stands for its time, and nothing else about the truck has changed.
spec fn Truck.has_taken_in(self, time: Moment, news: News, before: Truck) -> Bool {
  @name == before.name
    and @is_listed == before.is_listed
    and match news {
      :report(_) | :withdrawn =>
        @reports.differs_only_at(time, before.reports) and identical(@membership, before.membership)
      :added | :removed =>
        @membership.differs_only_at(time, before.membership) and identical(@reports, before.reports)
    }
    and match news {
      :report(position) =>
        @reports.items.any(report => report.time == time and report.value == position)
      :withdrawn => @reports.items.all(report => report.time != time)
      :added => @is_counted(time)
      :removed => not @is_counted(time)
    }
}

// The trucks are keyed by `unicode.name_key`, so the case of a call sign doesn't matter.
pub type Convoy {
  pub readonly route: Route,
  pub readonly trucks: Map<Text, Truck>,
  pub readonly holds: Holds = Timeline.new(),
  // The log's slow road, by time. It isn't a Timeline, since lines in the same second all count.
  pub readonly slow: List<Dated<Stretch>> = [],
}
  // So no two trucks have the same call sign.
  claim every key, truck in @trucks { unicode.name_key(truck.name) == key }
  claim every called in @holds.items {
    if called.value is some(index) { index < @route.stops.size }
  }

  claim every later in 0..@slow.size {
    every earlier in 0..later { @slow[earlier].time <= @slow[later].time }
  }

pub fn Convoy.new(take route: Route) -> Convoy {
  // **Head count.** Every truck that the route names begins as listed, with nothing said about it.
  claim every name in route.trucks { result.trucks.has(unicode.name_key(name)) }
  claim every _, truck in result.trucks { truck.is_listed and truck.membership.items.is_empty() }

  // Nothing is made up: no other truck, and no report, hold or slow road.
  claim every _, truck in result.trucks {
    route.trucks.has(truck.name) and truck.reports.items.is_empty()
  }

  claim identical(result.route, route) and result.holds.items.is_empty() and result.slow.is_empty()

  var trucks = Map<Text, Truck>()
  for name in route.trucks {
    trucks[unicode.name_key(name)] = Truck { name, is_listed: true }
  }

  Convoy { route, trucks }
}

pub fn Convoy.apply(edit self, entry: Entry) {
  // **Head count.** No entry takes a truck out, at any moment, except that truck's own removal.
  claim every key, truck in old @trucks {
    is_removal_of(entry, key) or every moment: Moment {
      if truck.is_counted(moment) { @trucks.has(key) and @trucks[key].is_counted(moment) }
    }
  }

  // **Entries.** One is only refused if it doesn't fit the route, and then changes
  // nothing.
  claim fails == match entry.event {
    :truck(_, :report(position)) => position > @route.length
    :hold(place) => @route.stops.all(stop => stop.at != place)
    :slow(given) => given.to > @route.length or given.speed > @route.usual_speed
    else => false
  }

  claim if fails { identical(self, old self) } else { @has_taken_in(entry, old self) }

  match entry.event {
    :truck(name, news) => {
      if news is :report(position) and position > @route.length { fail BadEntry.off_route }
      key = unicode.name_key(name)
      @trucks.get_or_insert_by(key, () => Truck { name, is_listed: false }).apply(entry.time, news)
    }
    :hold(place) => {
      index = @route.stops.find_where(stop => stop.at == place) else fail BadEntry.no_stop
      @holds.put(entry.time, index)
    }
    :hold_lifted => @holds.put(entry.time, none)
    :slow(given) => {
      if given.flaw_on(@route) is some(flaw) { fail BadEntry.bad_stretch(flaw) }
      place = @slow.partition_point(line => line.time <= entry.time)
      @slow.insert(place, Dated { time: entry.time, value: given })
    }
  }
}

// The entry stands for its time, and nothing else has changed. A new call sign isn't listed.
spec fn Convoy.has_taken_in(self, entry: Entry, before: Convoy) -> Bool {
  identical(@route, before.route) and match entry.event {
    :truck(name, news) => {
      key = unicode.name_key(name)
      was = before.trucks.get(key) else Truck { name, is_listed: false }
      @trucks.get(key) is some(truck)
        and truck.has_taken_in(entry.time, news, was)
        and identical(@holds, before.holds)
        and identical(@slow, before.slow)
        and every other: Text {
          other == key or identical(@trucks.get(other), before.trucks.get(other))
        }
    }
    :hold(_) | :hold_lifted => identical(@trucks, before.trucks)
      and identical(@slow, before.slow)
      and @holds.differs_only_at(entry.time, before.holds)
      and any called in @holds.items {
        called.time == entry.time and match called.value {
          some(index) => entry.event is :hold(place) and @route.stops[index].at == place
          none => entry.event is :hold_lifted
        }
      }
    :slow(given) => identical(@trucks, before.trucks)
      and identical(@holds, before.holds)
      and any place in 0..@slow.size {
        @slow[place] == Dated { time: entry.time, value: given }
          and @slow.without(place) == before.slow
          and every later in place + 1..@slow.size { @slow[later].time > entry.time }
      }
  }
}

pub fn Convoy.road_at(self, moment: Moment) -> Road { road.known_at(@route, @slow, moment) }

// A truck whose last report isn't fresh is silent.
pub fn Convoy.is_fresh(self, report: Report, moment: Moment) -> Bool {
  moment - report.time <= @route.silent_after
}

// The times of the earliest and the latest entries that still stand.
pub fn Convoy.period(self) -> (Moment, Moment)? {
  var times = @holds.ends() + @slow.map(line => line.time)
  for _, truck in @trucks { times.append(truck.reports.ends() + truck.membership.ends()) }
  (try times.min(), try times.max())
}

// The entries that are decisions, apart from those that a later line has replaced.
pub fn Convoy.decisions(self) -> List<Entry> {
  var decisions = @holds.items.map(called => Entry {
    time: called.time,
    event: if called.value is some(index) { :hold(@route.stops[index].at) } else { :hold_lifted },
  })

  for _, truck in @trucks {
    for change in truck.membership.items {
      news: News = if change.value { :added } else { :removed }
      decisions.push(Entry { time: change.time, event: :truck(truck.name, news) })
    }
  }

  decisions
}

// The trucks that someone has taken out of the head count.
pub fn Convoy.removed(self, moment: Moment) -> List<Text> {
  // **Removals.** They're just the trucks that have been in the head count, and aren't now.
  claim every _, truck in @trucks {
    result.has(truck.name) == (truck.has_been_counted(moment) and not truck.is_counted(moment))
  }

  claim every name in result {
    any _, truck in @trucks { truck.name == name }
  }

  @trucks.filter_map((_, truck) => {
    if truck.has_joined(moment) and not truck.is_counted(moment) { truck.name } else { none }
  })
}

// The call signs that a recent line has removed, though they've never been in the head count.
pub fn Convoy.wrongly_removed(self, moment: Moment) -> List<Text> {
  claim every _, truck in @trucks {
    result.has(truck.name)
      == (not truck.has_been_counted(moment) and any change in truck.membership.items {
        not change.value and change.time <= moment and moment - change.time <= @route.silent_after
      })
  }

  @trucks.filter_map((_, truck) => {
    removal = try truck.membership.latest(moment)
    is_recent = moment - removal.time <= @route.silent_after
    if is_recent and not truck.has_joined(moment) { truck.name } else { none }
  })
}

spec fn is_removal_of(entry: Entry, key: Str) -> Bool {
  entry.event is :truck(name, :removed) and unicode.name_key(name) == key
}
