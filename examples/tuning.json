{
  "duration_s": 600,
  "stream": { "sample_rate": 48000, "lead_ms": 150 },
  "limits": { "max_correction_ppm": 300, "max_slew_ppm_per_s": 100 },
  "lock": { "tolerance_ms": 0.25, "hold_s": 1, "resync_ms": 3 },
  "television": {
    "clock": { "cold_ppm": 10, "warm_ppm": -5, "warm_up_s": 400 },
    "pauses": [{ "at_s": 200, "for_s": 30 }, { "at_s": 450, "for_s": 2 }]
  },
  "speakers": [
    {
      "name": "left",
      "buffer_ms": 200,
      "clock": { "cold_ppm": 45, "warm_ppm": 30, "warm_up_s": 180 },
      "network": { "delay_ms": 2, "jitter_ms": 0.5, "timing_loss_percent": 2 }
    },
    {
      "name": "right",
      "buffer_ms": 200,
      "clock": { "cold_ppm": -30, "warm_ppm": -55, "warm_up_s": 180 },
      "network": { "delay_ms": 2, "jitter_ms": 0.5, "timing_loss_percent": 2 }
    },
    {
      "name": "subwoofer",
      "buffer_ms": 160,
      "clock": { "cold_ppm": 20, "warm_ppm": 80, "warm_up_s": 90 },
      "network": { "delay_ms": 3, "return_delay_ms": 3.1, "jitter_ms": 1, "timing_loss_percent": 5 }
    },
    {
      "name": "rear",
      "joins_at_s": 120,
      "buffer_ms": 200,
      "clock": { "cold_ppm": -70, "warm_ppm": -40, "warm_up_s": 120 },
      "network": {
        "delay_ms": 4,
        "jitter_ms": 2,
        "timing_loss_percent": 10,
        "audio_loss_percent": 0.02,
        "outages": [{ "at_s": 330, "for_s": 0.1 }]
      }
    }
  ],
  "gains": [{ "name": "firm", "kp": 0.5, "ki": 0.05 }],
  "grid": { "kp": [0.3, 1, 2], "ki": [0.02, 0.1] },
  "targets": { "lock_s": 10, "mute_s": 2, "disagreement_ms": 1.2, "offset_ms": 1, "lost_locks": 0 }
}
