// Stretches of time. They're in microseconds since 1970, which leaves room for one to be endless.

pub const no_start = Int.min_value()
pub const no_end = Int.max_value()

// Filters and authorizations that expire by turns could otherwise give each route thousands.
const max_periods = 8

pub data Period { start: Int, end: Int }

pub fn Period.has(self, time: Int) -> Bool { @start <= time < @end }

// The times at which something is so. It only speaks for those that are `known`, which run from the
// present until the first period that there was no room for.
pub type Periods { pub readonly all: List<Period>, pub readonly known: Period }
  claim @known.has(@known.start)

pub fn Periods.new(now: Moment) -> Periods {
  Periods { all: [], known: Period { start: now.micros(), end: no_end } }
}

pub fn Periods.has(self, time: Int) -> Bool { @all.any(period => period.has(time)) }

// One that meets another joins it, so even a crowd of authorizations seldom needs more than one.
pub fn Periods.add(edit self, period: Period) {
  claim @known.start == old @known.start and @known.end <= old @known.end
  claim every time: Int {
    if @known.has(time) { @has(time) == ((old self).has(time) or period.has(time)) }
  }

  (start, end) = (max(period.start, @known.start), period.end)
  if start >= end { return }

  if @all.find_where(other => other.start <= end and start <= other.end) is some(at) {
    @all[at] = Period { start: min(@all[at].start, start), end: max(@all[at].end, end) }
  } else if @all.size < max_periods or start == @known.start {
    @all.push(Period { start, end })
  } else {
    @known.end = min(@known.end, start)
  }
}

pub fn Periods.add_all(edit self, others: Periods) {
  proved require others.known.start == @known.start
  claim @known.start == old @known.start and @known.end <= min(old @known.end, others.known.end)
  claim every time: Int {
    if @known.has(time) { @has(time) == ((old self).has(time) or others.has(time)) }
  }

  @known.end = min(@known.end, others.known.end)
  for period in others.all { @add(period) }
}
