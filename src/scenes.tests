// Generated logs for the sample route, for the other tests to share.
import ./units { Metres }

// Delta isn't in the sample route's list.
pub type Sign = alpha | bravo | charlie | delta
pub type Minute = Int where 0 <= it <= 30
pub type Kilometre = Int where 14 <= it <= 34
pub type HundredMetres = Int where -3 <= it <= 3
pub type Near = Metres where 10_000 <= it <= 70_000

// A plain `hold` is at Farm. Reports have several cases, to make them the commonest step.
pub type Deed =
  | at(Kilometre)
  | also_at(Kilometre)
  | again_at(Kilometre)
  | near_farm(HundredMetres)
  | near_ford(HundredMetres)
  | exactly(Near)
  | withdraw
  | remove
  | add
  | hold
  | hold_at_ford
  | hold_at_bridge
  | lift

pub data Step { time: Minute, sign: Sign, deed: Deed }

table call_sign(sign: Sign) -> Str {
  :alpha   => "Alpha"
  :bravo   => "Bravo"
  :charlie => "Charlie"
  :delta   => "Delta"
}

pub fn Deed.metres(self) -> Int? {
  match self {
    :at(km) | :also_at(km) | :again_at(km) => km * 1000
    :near_farm(offset) => 30_000 + offset * 100
    :near_ford(offset) => 20_000 + offset * 100
    :exactly(metres) => metres
    else => none
  }
}

pub fn Step.line(self) -> Text {
  name = call_sign(@sign)
  match @deed {
    :at(km) | :also_at(km) | :again_at(km) => "{@time} {name} {km} km"
    :near_farm(offset) => "{@time} {name} {(300 + offset) / 10}.{(300 + offset) % 10} km"
    :near_ford(offset) => "{@time} {name} {(200 + offset) / 10}.{(200 + offset) % 10} km"
    :exactly(metres) => "{@time} {name} {units.exact_km(metres)} km"
    :withdraw => "{@time} {name} withdrawn"
    :remove => "{@time} {name} removed"
    :add => "{@time} {name} added"
    :hold => "{@time} hold at 30 km"
    :hold_at_ford => "{@time} hold at 20 km"
    :hold_at_bridge => "{@time} hold at 60 km"
    :lift => "{@time} hold lifted"
  }
}

// The time from one report to the next, and the pace in between. Some paces are exactly the same,
// so that trucks tie.
pub type Pause = Int where 1 <= it <= 12
pub data Leg { minutes: Pause, gait: Gait }

pub table Gait | metres_a_minute: Int {
  planned      | 500
  slow         | 200
  parked       | 0
  fast         | 900
  crawling     | 17
  back         | -100
}

pub type Start = Int where 0 <= it <= 24
pub type Legs = List<Leg> where it.size <= 6
pub data Drive { start: Start, legs: Legs }
pub type Upsets = List<Step> where it.size <= 4

// Unrelated steps seldom give several trucks a pace at once. Here the three listed trucks all set
// out at minute 0, between Ford and Farm, and each falls silent once its legs run out.
pub data Scene { drives: [Drive; 3], is_held: Bool, upsets: Upsets }

pub fn Scene.steps(self) -> List<Step> {
  var steps = List<Step>()
  if @is_held { steps.push(Step { time: 0, sign: :alpha, deed: :hold }) }
  for index, drive in @drives {
    sign = Sign.all[index]
    var time: Minute = 0, metres: Near = 30_000 - drive.start * 500
    steps.push(Step { time, sign, deed: :exactly(metres) })
    for leg in drive.legs {
      time = Minute.of(time + leg.minutes) else break
      metres += leg.gait.metres_a_minute * leg.minutes
      steps.push(Step { time, sign, deed: :exactly(metres) })
    }
  }

  steps + @upsets
}

pub fn Scene.lines(self) -> List<Text> { @steps().map(step => step.line()) }

// 30 km/h clears the road. At 7 km/h, few times or distances come out whole.
pub table Going | km_per_hour: Int {
  climb         | 12
  mud           | 7
  clear         | 30
  rough         | 24
  washed_out    | 1
}

pub type Length = Int where 1 <= it <= 9
pub data SlowLine { time: Minute, from: Kilometre, km: Length, going: Going }
pub type SlowLines = List<SlowLine> where it.size <= 5

pub fn SlowLine.line(self) -> Text {
  "{@time} slow from {@from} km to {@from + @km} km at {@going.km_per_hour} km/h"
}

// A slow model of the planned speed at a place, as it's known in that minute.
pub fn planned_at(lines: [SlowLine], now: Int, place: Int) -> Int {
  var speed = 30_000, said_at = 0
  for line in lines {
    if said_at <= line.time <= now and line.from <= place / 1000 < line.from + line.km {
      (speed, said_at) = (line.going.km_per_hour * 1000, line.time)
    }
  }

  speed
}
