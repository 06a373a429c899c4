// Where things go on a film's timeline, in percent of its width.
import ../rules/days { Day }
import ../rules/premiere { Premiere, Standing }
import ../rules/screening { Screening }

// A day that's further than this from the proposed one is drawn at the edge, so that a screening
// decades ago doesn't squeeze everything else into a corner.
const reach_in_days = 730
const max_ticks = 7

// The days from `first` up to `end`, which isn't one of them.
pub data Span { first: Int, end: Int } where first < end

// Covers the proposed day and the others, with a margin at each end.
pub fn span_around(proposed: Day, others: [Day]) -> Span {
  var first: Int = proposed, last: Int = proposed
  for day in others {
    first = min(first, max(day, proposed - reach_in_days))
    last = max(last, min(day, proposed + reach_in_days))
  }

  margin = max(3, (last - first) / 12)
  Span { first: first - margin, end: last + 1 + margin }
}

pub fn Span.has(self, day: Int) -> Bool { @first <= day < @end }

// Returns where the day begins.
pub fn Span.at(self, day: Int) -> F64 {
  100.0 * F64(day.clamp(@first, @end) - @first) / F64(@end - @first)
}

pub fn Span.middle_of(self, day: Int) -> F64 { (@at(day) + @at(day + 1)) / 2.0 }

fn Span.days(self) -> List<Day> {
  List.filled_by(@end - @first, offset => @first + offset).filter_map(day => Day.of(day))
}

// The first days of evenly spaced months.
pub fn Span.ticks(self) -> List<Day> {
  firsts = @days().filter(day => days.date(day).day == 1)
  step = max(1, firsts.size.ceil_div(max_ticks))
  List.filled_by(firsts.size.ceil_div(step), index => firsts[index * step])
}

// A run of days on which a premiere would stand the same.
pub data Stretch { key first: Int, end: Int, standing: Standing }

pub fn Span.stretches(self, premiere: Premiere, history: [Screening]) -> List<Stretch> {
  // A premiere's standing only changes on the day of a screening.
  turning = Set.of(history.filter_map(screening => screening.day))
  var found = List<Stretch>()
  for index, day in @days() {
    if index > 0 and not turning.has(day) { continue }
    standing = premiere.standing(history, day)
    if edit found.last() is some(previous) {
      if previous.standing == standing { continue }
      previous.end = day
    }

    found.push(Stretch { first: day, end: @end, standing })
  }

  found
}

// Gives each pin, from left to right, the lowest tier on which it's clear of the one before.
pub fn tiers(positions: [F64], clearance: F64) -> List<Int> {
  var rightmost = List<F64>(), chosen = List<Int>()
  for position in positions {
    tier = rightmost.find_where(taken => position - taken >= clearance) else rightmost.size
    if tier == rightmost.size { rightmost.push(position) } else { rightmost[tier] = position }
    chosen.push(tier)
  }

  chosen
}
