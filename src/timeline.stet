// Values in the order of their times, whatever order they arrived in. Reports are relayed from
// truck to truck, so an old one often turns up after a newer one.

pub data Dated<T> { time: Moment, value: T }

pub type Timeline<T> { pub readonly items: List<Dated<T>> = [] }
  claim every later in 0..@items.size {
    every earlier in 0..later { @items[earlier].time < @items[later].time }
  }

pub fn Timeline.new<T>() -> Timeline<T> { Timeline { items: [] } }

// A value that has the same time as an earlier one replaces it.
pub fn Timeline.put<T: Plain>(edit self, time: Moment, value: T) {
  claim @items.any(item => item.time == time and identical(item.value, value))
  claim @differs_only_at(time, old self)

  place = @items.partition_point(item => item.time < time)
  if place < @items.size and @items[place].time == time {
    @items[place] = Dated { time, value }
  } else {
    @items.insert(place, Dated { time, value })
  }
}

pub fn Timeline.remove<T: Plain>(edit self, time: Moment) {
  claim @items.all(item => item.time != time)
  claim @differs_only_at(time, old self)

  if @items.find_last_where(item => item.time == time) is some(place) { @items.remove(place) }
}

pub spec fn Timeline.differs_only_at<T: Plain>(self, time: Moment, other: Timeline<T>) -> Bool {
  @items.all(item => item.time == time or other.items.any(each => identical(each, item)))
    and other.items.all(item => item.time == time or @items.any(each => identical(each, item)))
}

// The first time and the last, if there are any.
pub fn Timeline.ends<T: Plain>(self) -> List<Moment> {
  if @items.is_empty() { [] } else { [@items[0].time, @items[@items.size - 1].time] }
}

// Returns the last item that's dated at or before that moment.
pub fn Timeline.latest<T: Plain>(self, moment: Moment) -> Dated<T>? {
  claim (result is none) == @items.all(item => item.time > moment)
  claim if result is some(found) {
    found.time <= moment
      and @items.any(item => identical(item, found))
      and @items.all(item => item.time <= found.time or item.time > moment)
  }

  count = @items.partition_point(item => item.time <= moment)
  if count == 0 { none } else { @items[count - 1] }
}

// The items that are dated from `from` up to, but not including, `until`.
pub fn Timeline.between<T: Plain>(self, from: Moment, until: Moment) -> [Dated<T>] {
  require from <= until

  start = @items.partition_point(item => item.time < from)
  @items[start..@items.partition_point(item => item.time < until)]
}

test "the latest value is found, in whatever order they were put" (puts: List<(u8, u8)>, at: u8) {
  var timeline = Timeline<u8>.new(), expected: (u8, u8)? = none
  for (second, value) in puts {
    timeline.put(Moment.from_seconds(second), value)
    if second <= at and second >= (expected?.0 else 0) { expected = (second, value) }
  }

  expect timeline.latest(Moment.from_seconds(at))
    == expected.map(((second, value)) => Dated { time: Moment.from_seconds(second), value })
}
