// Stretches of time. They're in microseconds since 1970, which leaves room for one to be endless.

pub const no_start = Int.min_value()
pub const no_end = Int.max_value()

// It includes its start, and not its end.
pub data Period { start: Int, end: Int }

pub type Periods { pub readonly all: List<Period> = [] }

pub fn Periods.new() -> Periods { Periods {} }

pub fn Periods.has(self, time: Int) -> Bool {
  @all.any(period => period.start <= time < period.end)
}

// One that meets another joins it, so the periods of a crowd of authorizations are seldom over one.
pub fn Periods.add(edit self, period: Period) {
  if period.start >= period.end { return }
  match @all.find_where(other => other.start <= period.end and period.start <= other.end) {
    some(at) => {
      Period { start, end } = @all[at]
      @all[at] = Period { start: min(start, period.start), end: max(end, period.end) }
    }
    none => @all.push(period)
  }
}

pub fn Periods.add_all(edit self, others: Periods) {
  for period in others.all { @add(period) }
}
