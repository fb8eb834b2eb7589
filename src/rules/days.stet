// Runs of days, and values that change from one day to the next. The chamber has a calendar of its
// own, so nothing here reads a clock.
import time { Date }

pub type Day = time.DayNumber

// December 31, 9999, which is the last date that can be written.
pub const last_day: Day = 2_932_896

// Both ends are included.
pub data Span { first: Day, last: Day }

// With no last date, it never ends.
pub fn Span.of(first: Date, last: Date?) -> Span {
  claim result.first == first.day_number()
  claim if last is some(end) {
    result.last == end.day_number()
  } else {
    every day: Day { day <= result.last }
  }

  Span { first: first.day_number(), last: last?.day_number() else last_day }
}

pub fn Span.has(self, day: Int) -> Bool { @first <= day <= @last }

pub data Change<T> { from: Day, value: T }

// Each change holds from its own day until the next one's.
pub data Timeline<T> { initial: T, changes: List<Change<T>> = [] }

pub fn Timeline.on<T: Copy + Equal + Plain>(self, day: Int) -> T {
  claim if @changes.all(change => day < change.from) { result == @initial }
  claim every at, change in @changes {
    if change.from <= day and every later in at + 1..@changes.size { day < @changes[later].from } {
      result == change.value
    }
  }

  at = @changes.find_last_where(change => change.from <= day) else return @initial
  @changes[at].value
}

// The first day after this one on which the value may be different.
pub fn Timeline.next_change<T: Copy + Equal + Plain>(self, day: Day) -> Int {
  claim result > day
  claim every later in day..result { @on(later) == @on(day) }

  var next = last_day + 1
  for change in @changes {
    if day < change.from < next { next = change.from }
  }

  next
}

// Changes have to be added in order of their days.
pub fn Timeline.add<T: Copy + Equal + Plain>(edit self, from: Day, value: T) {
  require @changes.last() is not some(latest) or latest.from < from

  claim every day: Int {
    @on(day) == if day < from { (old self).on(day) } else { value }
  }

  @changes.push(Change { from, value })
}
