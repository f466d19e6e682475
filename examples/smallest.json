{
  "duration_s": 10,
  "stream": { "lead_ms": 100 },
  "limits": { "max_correction_ppm": 300, "max_slew_ppm_per_s": 100 },
  "lock": { "tolerance_ms": 0.25, "hold_s": 1, "resync_ms": 3 },
  "speakers": [{ "name": "speaker", "buffer_ms": 200 }],
  "gains": [{ "name": "firm", "kp": 0.5, "ki": 0.05 }]
}
