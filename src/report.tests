import ./clock { Drift }
import ./room { SpeakerPlan }
import ./rooms
import ./score { SpeakerScore }

fn made_up(name: Str, time_to_lock: Duration?, lost_locks: Size = 0) -> Trial {
  score = Score { speakers: [SpeakerScore { time_to_lock, lost_locks }] }
  Trial { gains: Gains { name, kp: 0.0 }, score }
}

test "gains don't win by leaving a speaker muted, or by losing more locks" {
  trials = [made_up("silent", none), made_up("flaky", 1s, 2), made_up("steady", 9s, 1)]
  expect verdict(trials).lines()[1..] == ["  quickest to lock:       steady"]
  expect verdict(trials[..1]) == "No gains locked every speaker.\n"
}

test "a tie names all the winners" {
  trials = [made_up("a", 2s), made_up("b", 3s), made_up("c", 2s)]
  expect verdict(trials).lines()[1..] == ["  quickest to lock:       a, c"]
}

test "an integral gets closer to the picture than kp alone" {
  plan = SpeakerPlan { ..rooms.perfect(), clock: Drift { cold_ppm: 40.0 } }
  room = rooms.with_speakers([plan, SpeakerPlan { ..plan, name: "twin" }])
  trials = [rooms.firm(), Gains { name: "plain", kp: 0.2 }].map(gains => score.trial(room, gains))
  expect verdict(trials).lines()[3] == "  closest to the picture: firm"
}
