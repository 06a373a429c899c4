// Whether a premiere holds on a given day, and the latest day on which it would.
import time { DayNumber }
import ./answers { Host }
import ./area { Area }
import ./days { Day }
import ./screening { Counting, Screening }

// The promise that a showing is the film's first in an area, among those that count.
pub data Premiere { area: Area, counting: Counting, host: Host }

pub type Standing = holds | in_doubt | lost

// What one screening does to a premiere.
pub type Effect = harmless | may_spoil | spoils

// The latest day on which a premiere holds. While an undated screening could come first there's no
// such day, and `at_best` is the last on which the premiere isn't certainly lost.
pub type Deadline = open | until(DayNumber) | unknown(at_best: DayNumber?)

fn Premiere.surely_counts(self, screening: Screening) -> Bool {
  @counting.counts(screening) and @area.presence_of(screening.place, @host) == :inside
}

pub fn Premiere.may_count(self, screening: Screening) -> Bool {
  @counting.counts(screening) and @area.presence_of(screening.place, @host) != :outside
}

// A screening on the same day spoils the premiere, since nothing says which of the two is first.
pub fn Premiere.effect_of(self, screening: Screening, day: Day) -> Effect {
  claim (result == :spoils)
    == (@counting.counts(screening)
      and @area.presence_of(screening.place, @host) == :inside
      and screening.day is some(shown_on)
      and shown_on <= day)
  claim (result == :harmless)
    == (not @counting.counts(screening)
      or @area.presence_of(screening.place, @host) == :outside
      or (screening.day is some(shown_on) and shown_on > day))

  if not @may_count(screening) { return :harmless }
  shown_on = screening.day else return :may_spoil
  if shown_on > day { return :harmless }
  if @surely_counts(screening) { :spoils } else { :may_spoil }
}

pub fn Premiere.standing(self, history: [Screening], day: Day) -> Standing {
  claim (result == :lost) == any other in history {
    @counting.counts(other)
      and @area.presence_of(other.place, @host) == :inside
      and other.day is some(shown_on)
      and shown_on <= day
  }

  claim (result == :holds) == every other in history {
    not @counting.counts(other)
      or @area.presence_of(other.place, @host) == :outside
      or (other.day is some(shown_on) and shown_on > day)
  }

  if history.any(other => @effect_of(other, day) == :spoils) { return :lost }
  if history.any(other => @effect_of(other, day) == :may_spoil) { :in_doubt } else { :holds }
}

pub fn Premiere.deadline(self, history: [Screening]) -> Deadline {
  claim every day: Day {
    match result {
      :open => @standing(history, day) == :holds
      :until(last) => (@standing(history, day) == :holds) == (day <= last)
      :unknown(none) => @standing(history, day) == :in_doubt
      :unknown(some(last)) => @standing(history, day)
        == if day <= last { Standing.in_doubt } else { :lost }
    }
  }

  if history.any(other => @may_count(other) and other.day is none) {
    return :unknown(day_before_first(history, other => @surely_counts(other)))
  }

  last = day_before_first(history, other => @may_count(other)) else return :open
  :until(last)
}

fn day_before_first(history: [Screening], matters: fn(Screening) -> Bool) -> DayNumber? {
  first = try history.filter(matters).filter_map(other => other.day).min()
  first - 1
}

// Returns the bookings that would spoil the premiere, unless a past screening has done so already.
// Those are the ones that it's worth asking to have moved.
pub fn Premiere.clashes(self, history: [Screening], day: Day, today: Day) -> List<Screening> {
  spec is_gone = any other in history { @effect_of(other, day) == :spoils and other.is_past(today) }
  claim every booking in result {
    history.has(booking) and not booking.is_past(today) and @effect_of(booking, day) == :spoils
  }

  // The claim above is about the very values in the result. But concerns.stet finds a booking with
  // `has`, which also matches one whose region lists its countries in another order
  // (promises/terms.stet). This says that such a booking spoils the premiere too.
  claim every booking in history {
    if result.has(booking) { @effect_of(booking, day) == :spoils }
  }

  claim if is_gone {
    result.is_empty()
  } else {
    every other in history {
      if @effect_of(other, day) == :spoils { result.has(other) }
    }
  }

  spoilers = history.filter(other => @effect_of(other, day) == :spoils)
  prove every other in spoilers {
    every booking in history {
      if booking == other { @effect_of(booking, day) == :spoils }
    }
  } by {
    if booking == other {
      area.equal_places_count_alike(booking.place, other.place, @area, @host)
    }
  }

  if spoilers.any(other => other.is_past(today)) { [] } else { spoilers }
}
