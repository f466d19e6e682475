// A run as CSV, for plotting. There's a row for each speaker that has joined, at each time.
import csv
import ./controller { Gains }
import ./room { Room }
import ./simulation { Reading }
import ./units

const columns: List<Text> = [
  "time_s",
  "picture",
  "speaker",
  "sound",
  "offset_ms",
  "estimate_ms",
  "correction_ppm",
  "buffered_ms",
]

// Writes the first step at or after each multiple of `interval`, as the run goes.
pub fn write<E>(room: Room, gains: Gains, interval: Duration, add: fn([u8]) fails E) {
  require interval > 0s

  var writer = csv.Writer.for_programs(',', line_ending: :lf), next = 0s
  writer.write_row(columns)
  add(writer.take_text())

  _ = simulation.run(room, gains, frame => {
    if frame.time < next { return }
    next = frame.time.round_down(interval) + interval

    for at, joined in frame.speakers {
      reading = joined else continue
      writer.write_row([
        "{frame.time.float_seconds()}",
        if frame.is_paused { "paused" } else { "playing" },
        room.speakers[at].name,
        sound(reading),
        milliseconds(reading.offset),
        milliseconds(reading.estimate),
        reading.correction_ppm.round_to(2).to_fixed(2),
        milliseconds(reading.buffered),
      ])
    }

    add(writer.take_text())
  })
}

fn sound(reading: Reading) -> Text {
  if reading.is_muted { "muted" } else if reading.is_sounding { "on" } else { "gap" }
}

fn milliseconds(time: Duration?) -> Text { time.map(known => units.in_milliseconds(known)) else "" }
