{
  "chair": {
    "wheel_diameter_mm": 600,
    "handrim_diameter_mm": 530,
    "caster_diameter_mm": 125,
    "rear_track_mm": 560,
    "caster_track_mm": 480,
    "caster_forward_mm": 470,
    "rear_wheels_kg": 3.6,
    "frame": { "kg": 8.5, "forward_mm": 240, "up_mm": 380 },
    "axle_holes": [
      { "name": "A1", "forward_mm": -20 },
      { "name": "A2", "forward_mm": 5 },
      { "name": "A3", "forward_mm": 30 },
      { "name": "A4", "forward_mm": 55 },
      { "name": "A5", "forward_mm": 80 }
    ],
    "seat_holes": [
      { "name": "low", "forward_mm": 0, "up_mm": 420, "only_with_axles": ["A1", "A2", "A3"] },
      { "name": "high", "forward_mm": 0, "up_mm": 460 }
    ]
  },
  "rider": {
    "kg": 64,
    "push_n": { "left": 65, "right": 75 },
    "brake_n": { "left": 70, "right": 80 }
  },
  "bags": [
    { "kg": 3, "forward_mm": -110, "up_mm": 220 }
  ]
}
