// When a television is paused, or a link is out.
import json { Json }
import ./units { Seconds }

// A stretch of true time.
pub data Period { start: Seconds, length: Seconds }

pub Period is Json {
  start as "at_s"
  length as "for_s"
}

pub spec fn Period.has(self, time: Duration) -> Bool { @start <= time < @start + @length }

// Periods that are quick to search, however many there are. They may overlap, and be in any order.
pub type Schedule { starts: List<Duration>, ends: List<Duration> }
  claim @starts.is_sorted() and @ends.is_sorted()

pub fn Schedule.new(periods: [Period]) -> Schedule {
  claim every time: Duration { result.has(time) == periods.any(period => period.has(time)) }

  prove every time: Duration {
    periods.count(period => period.start <= time)
      == periods.count(period => period.start + period.length <= time)
        + periods.count(period => period.has(time))
  }

  Schedule {
    starts: periods.map(period => period.start).sorted(),
    ends: periods.map(period => period.start + period.length).sorted(),
  }
}

// A time is in a period if more of them have started by then than have ended.
pub fn Schedule.has(self, time: Duration) -> Bool {
  count_up_to(@starts, time) > count_up_to(@ends, time)
}

fn count_up_to(sorted: [Duration], time: Duration) -> Size {
  claim if sorted.is_sorted() { result == sorted.count(each => each <= time) }

  sorted.partition_point(each => each <= time)
}

test "periods may be out of order, overlap, touch or be empty" {
  periods = [(7, 1), (1, 4), (2, 1), (6, 0), (8, 1)].map(((start, length)) => {
    Period { start: start * 1s, length: length * 1s }
  })

  schedule = Schedule(periods)
  expect List.filled_by(11, second => second).filter(second => schedule.has(second * 1s))
    == [1, 2, 3, 4, 7, 8]
  expect schedule.has(5s - 1us) and not schedule.has(1s - 1us)
}
