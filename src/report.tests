import ./buffer { Span }
import ./clock { Drift }
import ./made_up { locked_after }
import ./network { Conditions }
import ./room { SpeakerPlan }
import ./rooms
import ./score { Figures, Run, SpeakerScore }

test "a tie names all the winners" {
  trials = [locked_after("a", 2s), locked_after("b", 3s), locked_after("c", 2s)]
  expect winners(trials).lines()[1..] == ["  quickest to lock:       a, c"]
}

test "an integral gets closer to the picture than kp alone" {
  plan = SpeakerPlan { ..rooms.perfect(), clock: Drift { cold_ppm: 40.0 } }
  room = rooms.with_speakers([plan, SpeakerPlan { ..plan, name: "twin" }])
  trials = [rooms.firm(), Gains { name: "plain", kp: 0.2 }].map(gains => score.trial(room, gains))
  expect winners(trials).lines()[3] == "  closest to the picture: firm"
}

// Unequal delays put each speaker out by just its offset.
fn with_offsets(name: Str, offsets: [Duration]) -> Trial {
  speakers = offsets.map(offset => {
    SpeakerPlan {
      ..rooms.perfect(),
      network: Conditions { delay: 5ms, return_delay: 5ms + 2 * offset },
    }
  })

  room = Room { ..rooms.with_speakers(speakers), duration: 20s }
  score.trial(room, Gains { ..rooms.firm(), name })
}

test "each title goes by its own measure, and the offset's by its rms" {
  trials = [
    with_offsets("agreed", [3ms, 3ms]),
    with_offsets("apart", [1ms, -1ms]),
    with_offsets("near", [0ms, 1200us]),
  ]
  expect winners(trials).lines()[2..]
    == ["  closest together:       agreed", "  closest to the picture: near"]
}

fn cells(table: Str, row: Size) -> Text { table.lines()[row].words().list().join(" ") }

test "each figure is printed in its own column" {
  room = rooms.with_speakers([rooms.perfect(), rooms.perfect()])
  first = SpeakerScore {
    time_to_lock: 1s,
    longest_mute: 2s,
    peak_correction_ppm: 3.0,
    lost_locks: 5,
    empty_buffers: 4,
    gap_samples: 2 * 48,
    lost_mute: 4ms,
    least_buffered: 7ms,
  }

  second = SpeakerScore {
    time_to_lock: 10s,
    longest_mute: 20s,
    peak_correction_ppm: 30.0,
    lost_locks: 50,
    empty_buffers: 40,
    gap_samples: 20 * 48,
    lost_mute: 40ms,
  }

  score = Score { speakers: [first, second] }
  expect cells(speaker_table(room, score), 2) == "speaker 1.00 2.00 - - - 3 5 4 6.000 7.000"
  expect cells(comparison(room, 1, [Trial { gains: rooms.firm(), score }]), 4)
    == "firm 10.00 20.00 - - - - 30 55 44 66.000"

  var buffer = Buffer(20)
  buffer.receive(Span { first: 0, end: 20 })
  buffer.receive(Span { first: 20, end: 23 })
  buffer.skip_to(4)
  _ = buffer.play(5)
  buffer.receive(Span { first: 0, end: 2 })
  expect cells(ledger(room, [buffer]), 2) == "speaker 25 5 9 11 2 3 4"
}

test "each figure that misses its target is starred in its own column" {
  (targets, row) = each(
    (Targets { lock: 0s }, "firm 0 7 *1.00 2.00 3.000 4.000 5 6.000 -"),
    (Targets { mute: 0s }, "firm 0 7 1.00 *2.00 3.000 4.000 5 6.000 -"),
    (Targets { disagreement: 0s }, "firm 0 7 1.00 2.00 *3.000 4.000 5 6.000 -"),
    (Targets { offset: 0s }, "firm 0 7 1.00 2.00 3.000 *4.000 5 6.000 -"),
    (Targets { lost_locks: 0 }, "firm 0 7 1.00 2.00 3.000 4.000 *5 6.000 -"),
    (Targets { missing: 0s }, "firm 0 7 1.00 2.00 3.000 4.000 5 *6.000 -"),
  )

  figures = Figures {
    lock: 1s,
    mute: 2s,
    disagreement: 3ms,
    offset: 4ms,
    lost_locks: 5,
    missing: 6ms,
  }

  trial = Trial { ..locked_after("firm", 1s), runs: [Run { seed: 7, figures }] }
  room = rooms.with_speakers([rooms.perfect()])
  expect cells(
    against_targets(room, targets, 1, [trial], Verdict { left_out: [], choice: none }),
    4,
  ) == row
}

test "a name can't add a line to tune's verdict" {
  left_out = ["a", "b\nConfirmed"].map(name => made_up.named(name))
  room = rooms.with_speakers([rooms.perfect()])
  text = against_targets(room, Targets {}, 1, [], Verdict { left_out, choice: none })
  expect text.lines()[5..]
    == ["Left out for muting: a, b�Confirmed", "No gains are left to choose from."]
}
