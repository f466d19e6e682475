// The tables that the command prints.
import printf
import unicode
import ./buffer { Buffer }
import ./controller { Gains }
import ./muting
import ./room { Room }
import ./score { Runs, Score, Trial, missing }
import ./targets { Targets }
import ./tuning { Choice, Verdict }
import ./units

// One row for each set of gains, and then the best by each measure.
pub fn comparison(room: Room, runs: Runs, trials: [Trial]) -> Text {
  var rows = header([
    ("", "gains"),
    ("time to", "lock s"),
    ("longest", "mute s"),
    ("disagreement", "rms ms"),
    ("", "worst"),
    ("offset", "rms ms"),
    ("", "worst"),
    ("peak", "ppm"),
    ("lost", "locks"),
    ("empty", "buffers"),
    ("missing", "ms"),
  ])

  for trial in trials {
    score = trial.score
    speakers = score.speakers
    figures = score.figures(room.stream)
    rows.push([
      trial.gains.name,
      lock_time(figures.lock),
      seconds(figures.mute),
      milliseconds(score.disagreement.rms()),
      milliseconds(figures.disagreement),
      milliseconds(score.offset.rms()),
      milliseconds(figures.offset),
      ppm(speakers.map(speaker => speaker.peak_correction_ppm).max()),
      "{figures.lost_locks}",
      "{speakers.sum(speaker => speaker.empty_buffers)}",
      milliseconds(figures.missing),
    ])
  }

  "{heading(room, runs)}\n\n{aligned(rows)}\n{winners(trials)}"
}

// One row for each set of gains, with a star on what misses a target, and then the verdict.
pub fn against_targets(
  room: Room,
  targets: Targets,
  runs: Runs,
  trials: [Trial],
  verdict: Verdict,
) -> Text {
  var rows = header([
    ("", "gains"),
    ("runs", "passed"),
    ("first", "failed"),
    ("time to", "lock s"),
    ("longest", "mute s"),
    ("disagreement", "worst ms"),
    ("offset", "worst ms"),
    ("lost", "locks"),
    ("missing", "ms"),
    ("offset", "rms ms"),
  ])

  for trial in trials {
    tally = targets.tally(trial.runs)
    worst = tally.worst
    misses = targets.misses(worst)
    rows.push([
      trial.gains.name,
      "{tally.passed}",
      tally.first_failed.map(seed => "{seed}") else "-",
      starred(misses.lock, lock_time(worst.lock)),
      starred(misses.mute, seconds(worst.mute)),
      starred(misses.disagreement, milliseconds(worst.disagreement)),
      starred(misses.offset, milliseconds(worst.offset)),
      starred(misses.lost_locks, "{worst.lost_locks}"),
      starred(misses.missing, milliseconds(worst.missing)),
      milliseconds(trial.score.offset.rms()),
    ])
  }

  lines = verdict_lines(verdict, runs).map(line => "{printf.replace_control_chars(line)}\n")
  "{heading(room, runs)}\n\n{aligned(rows)}\n{lines.join("")}"
}

fn starred(is_missed: Bool, figure: Str) -> Text {
  if is_missed { "*{figure}" } else { figure }
}

fn verdict_lines(verdict: Verdict, runs: Runs) -> List<Text> {
  var lines = List<Text>()
  if not verdict.left_out.is_empty() {
    lines.push("Left out for muting: {verdict.left_out.map(gains => gains.name).join(", ")}")
  }

  if verdict.choice is some(choice) {
    lines.push("Chosen: {choice.gains.name}")
    lines.push(confirmation(choice, runs))
  } else if verdict.left_out.is_empty() {
    lines.push("No gains passed every run.")
  } else {
    lines.push("No gains are left to choose from.")
  }

  lines
}

fn confirmation(choice: Choice, runs: Runs) -> Text {
  passed = "passed {choice.fresh.passed} of {runs} fresh runs from seed {choice.fresh_seed}"
  seed = choice.fresh.first_failed else return "Confirmed: {passed}."
  "Not confirmed: {passed}, and first failed at seed {seed}."
}

// How each speaker did with one set of gains, and what became of its samples.
pub fn details(room: Room, gains: Gains, score: Score, buffers: [Buffer]) -> Text {
  title = "{printf.replace_control_chars(gains.name)} (kp {gains.kp}, ki {gains.ki})"
  "{title}: {heading(room, 1)}\n\n{speaker_table(room, score)}\n{ledger(room, buffers)}"
}

fn speaker_table(room: Room, score: Score) -> Text {
  var rows = header([
    ("", "speaker"),
    ("time to", "lock s"),
    ("longest", "mute s"),
    ("offset", "mean ms"),
    ("", "rms"),
    ("", "worst"),
    ("peak", "ppm"),
    ("lost", "locks"),
    ("empty", "buffers"),
    ("missing", "ms"),
    ("lowest", "buffer ms"),
  ])

  for at, speaker in score.speakers {
    rows.push([
      room.speakers[at].name,
      lock_time(speaker.time_to_lock),
      seconds(speaker.longest_mute),
      milliseconds(speaker.offset.mean()),
      milliseconds(speaker.offset.rms()),
      milliseconds(speaker.offset.worst),
      ppm(speaker.peak_correction_ppm),
      "{speaker.lost_locks}",
      "{speaker.empty_buffers}",
      milliseconds(missing([speaker], room.stream)),
      milliseconds(speaker.least_buffered),
    ])
  }

  aligned(rows)
}

fn ledger(room: Room, buffers: [Buffer]) -> Text {
  var titles: List<(Str, Str)> = [
    ("", "speaker"),
    ("samples", "delivered"),
    ("", "consumed"),
    ("", "dropped"),
    ("", "buffered"),
    ("dropped", "as late"),
    ("for lack", "of room"),
    ("by a", "jump"),
  ]

  // With no copies, there can't be duplicates.
  has_copies = room.stream.repeat_after is not none
  if has_copies { titles.push(("as a", "duplicate")) }

  var rows = header(titles)
  for at, buffer in buffers {
    counts: List<Int> = [buffer.delivered, buffer.consumed, buffer.dropped(), buffer.buffered]
    var reasons: List<Int> = [buffer.late, buffer.no_room, buffer.skipped]
    if has_copies { reasons.push(buffer.duplicate) }
    name: List<Text> = [room.speakers[at].name]
    rows.push(name + (counts + reasons).map(count => "{count}"))
  }

  aligned(rows)
}

fn heading(room: Room, runs: Runs) -> Text {
  speakers = room.speakers.size.with_noun("speaker", "speakers")
  seeds = if runs == 1 { "seed" } else { "{runs} runs from seed" }
  "{speakers} for {room.duration.float_seconds()} s, {seeds} {room.seed}"
}

// The best gains by each measure, and those that are left out for muting.
fn winners(trials: [Trial]) -> Text {
  // No gains can win a title by keeping a speaker quiet.
  claim before best(_, candidates, _) {
    every candidate in candidates { muting.keeps_up_with_all_that_locked(candidate, trials) }
  }

  muting.Field { kept, left_out } = muting.sort_out(trials)
  if kept.is_empty() and left_out.is_empty() { return "No gains locked every speaker.\n" }

  var text = "Of the gains that locked every speaker:\n"
  text.add(best("quickest to lock:      ", kept, score => score.time_to_lock()))
  text.add(best("closest together:      ", kept, score => score.disagreement.rms()))
  text.add(best("closest to the picture:", kept, score => score.offset.rms()))
  text + naming("left out for muting:   ", left_out)
}

// Names all the trials that tie for the lowest figure. It's empty if none of them has a figure.
fn best(title: Str, trials: [Trial], measure: fn(Score) -> Duration?) -> Text {
  lowest = trials.filter_map(trial => measure(trial.score)).min() else return ""
  naming(title, trials.filter(trial => measure(trial.score) == lowest))
}

// A line of the winners, or nothing if there's nobody to name.
fn naming(title: Str, trials: [Trial]) -> Text {
  if trials.is_empty() { return "" }
  names = trials.map(trial => trial.gains.name)
  "  {title} {printf.replace_control_chars(names.join(", "))}\n"
}

// Each column's title takes two rows.
fn header(titles: [(Str, Str)]) -> List<List<Text>> {
  [titles.map(title => "{title.0}"), titles.map(title => "{title.1}")]
}

// The first column holds names, and the rest hold numbers.
fn aligned(rows: [List<Text>]) -> Text {
  alignments = List.filled_by(rows[0].size, at => if at == 0 { unicode.Align.left } else { :right })
  unicode.format_table(rows, alignments)
}

fn lock_time(time: Duration?) -> Text {
  if time is none { "never" } else { seconds(time) }
}

fn seconds(time: Duration?) -> Text {
  time.map(known => known.float_seconds().to_fixed(2)) else "-"
}

fn milliseconds(time: Duration?) -> Text {
  time.map(known => units.in_milliseconds(known)) else "-"
}

fn ppm(rate: F64?) -> Text { rate.map(known => known.to_fixed(0)) else "-" }
