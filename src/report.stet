// The tables that the command prints.
import printf
import unicode
import ./room { Room }
import ./score { Score, Trial }

// One row for each set of gains, and then the best by each measure.
pub fn comparison(room: Room, trials: [Trial]) -> Text {
  var rows = header([
    ("", "gains"),
    ("time to", "lock s"),
    ("longest", "mute s"),
    ("disagreement", "rms ms"),
    ("", "worst"),
    ("offset", "rms ms"),
    ("", "worst"),
    ("peak", "ppm"),
    ("lost", "locks"),
    ("empty", "buffers"),
    ("missing", "ms"),
  ])

  for trial in trials {
    score = trial.score
    speakers = score.speakers
    rows.push([
      trial.gains.name,
      lock_time(score.time_to_lock()),
      seconds(speakers.map(speaker => speaker.longest_mute).max()),
      milliseconds(score.disagreement.rms()),
      milliseconds(score.disagreement.worst),
      milliseconds(score.offset.rms()),
      milliseconds(score.offset.worst),
      ppm(speakers.map(speaker => speaker.peak_correction_ppm).max()),
      "{score.lost_locks()}",
      "{speakers.sum(speaker => speaker.empty_buffers)}",
      milliseconds(room.stream.length(F64(speakers.sum(speaker => speaker.missing)))),
    ])
  }

  "{heading(room)}\n\n{aligned(rows)}\n{verdict(trials)}"
}

fn heading(room: Room) -> Text {
  speakers = room.speakers.size.with_noun("speaker", "speakers")
  "{speakers} for {room.duration.float_seconds()} s, seed {room.seed}"
}

// A muted speaker has no offset, so gains could look good just by keeping speakers quiet.
fn contenders(trials: [Trial]) -> List<Trial> {
  locked = trials.filter(trial => trial.score.time_to_lock() is not none)
  fewest = locked.map(trial => trial.score.lost_locks()).min()
  locked.filter(trial => trial.score.lost_locks() == fewest)
}

fn verdict(trials: [Trial]) -> Text {
  field = contenders(trials)
  if field.is_empty() { return "No gains locked every speaker.\n" }

  var text = "Of the gains that locked every speaker, and lost the fewest locks:\n"
  text.add(best("quickest to lock:      ", field, score => score.time_to_lock()))
  text.add(best("closest together:      ", field, score => score.disagreement.rms()))
  text.add(best("closest to the picture:", field, score => score.offset.rms()))
  text
}

// Names all the trials that tie for the lowest figure. It's empty if none of them has a figure.
fn best(title: Str, trials: [Trial], measure: fn(Score) -> Duration?) -> Text {
  lowest = trials.filter_map(trial => measure(trial.score)).min() else return ""
  names = trials.filter(trial => measure(trial.score) == lowest).map(trial => trial.gains.name)
  "  {title} {printf.replace_control_chars(names.join(", "))}\n"
}

// Each column's title takes two rows.
fn header(titles: [(Str, Str)]) -> List<List<Text>> {
  [titles.map(title => "{title.0}"), titles.map(title => "{title.1}")]
}

// The first column holds names, and the rest hold numbers.
fn aligned(rows: [List<Text>]) -> Text {
  alignments = List.filled_by(rows[0].size, at => if at == 0 { unicode.Align.left } else { :right })
  unicode.format_table(rows, alignments)
}

fn lock_time(time: Duration?) -> Text {
  if time is none { "never" } else { seconds(time) }
}

fn seconds(time: Duration?) -> Text {
  time.map(known => known.float_seconds().to_fixed(2)) else "-"
}

fn milliseconds(time: Duration?) -> Text {
  time.map(known => (F64(known.micros()) / 1000.0).to_fixed(3)) else "-"
}

fn ppm(rate: F64?) -> Text { rate.map(known => known.to_fixed(0)) else "-" }
