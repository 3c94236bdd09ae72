{
  "axle": "A2",
  "seat": "high",
  "rear_kg": { "left": 24.6, "right": 23.7 },
  "caster_kg": { "left": 14.4, "right": 13.9 },
  "balance_deg": 24.8
}
