// A truck's reports, and the speeds that they mean if they're taken at face value.
import ./timeline { Dated, Timeline }
import ./units { Metres, Speed }

pub type Report = Dated<Metres>

// Distances are often reported to the nearest 100 m, so a pace over less time would be mostly
// noise.
const pace_baseline = 3m

// The speed that a report means if it's taken at face value, with any halt counted in.
pub fn speed_up_to(report: Report, reports: Timeline<Metres>) -> Int? {
  average_speed(try baseline(report, reports), report)
}

// A speed over `limit`, forwards or backwards, that it takes to get to `report` from one of those
// since its baseline. One that's under 3 minutes older is allowed that long, so noise isn't enough.
pub fn speed_over(limit: Speed, report: Report, reports: Timeline<Metres>) -> Int? {
  since = baseline(report, reports)?.time else report.time - pace_baseline
  from = try reports.between(since, report.time).first_where(earlier => {
    allowed = max(report.time - earlier.time, pace_baseline)
    (report.value - earlier.value).abs() * 3_600_000 / allowed.ms() > limit
  })

  average_speed(from, report).abs()
}

// The report that a pace is measured from.
pub fn baseline(report: Report, reports: Timeline<Metres>) -> Report? {
  reports.latest(report.time - pace_baseline)
}

pub fn average_speed(from: Report, to: Report) -> Int {
  (to.value - from.value) * 3_600_000 / (to.time - from.time).ms()
}
