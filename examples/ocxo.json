{
  "budget_ps": 1500000,
  "holdover_seconds": 86400,
  "frequency_error_ppb": { "mean": 0, "sigma": 0.003 },
  "aging_ppb_per_day": { "mean": 0.008, "sigma": 0.006 },
  "temperature_ppb_per_c": { "mean": 0.0002, "sigma": 0.0005 },
  "profiles": [
    { "name": "equipment room", "readings": [[0, 22], [43200, 24], [86400, 22]] },
    { "name": "street cabinet", "readings": [[0, 15], [28800, 40], [50400, 35], [86400, 15]] },
    { "name": "cooling fails", "readings": [[0, 22], [21600, 22], [28800, 45], [86400, 45]] }
  ]
}
