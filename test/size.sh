#!/bin/sh
# Runs 200 setups over 20,000 stretches, which is far more than any real chair or route has, and
# checks that every stretch that's too hard is still listed, in route order, with or without a
# weigh-in, and even if it's short.
set -eu

holes() {
  awk -v count="$1" -v fields="$2" 'BEGIN {
    for (n = 0; n < count; n++) printf "%s{\"name\": \"h%d\", " fields "}", (n ? "," : ""), n, 5 * n - 40
  }'
}

cat > profile.json <<END
{
  "chair": {
    "wheel_diameter_mm": 600, "handrim_diameter_mm": 530, "caster_diameter_mm": 125,
    "rear_track_mm": 560, "caster_track_mm": 480, "caster_forward_mm": 470,
    "rear_wheels_kg": 3.6, "frame": { "kg": 8.5, "forward_mm": 240, "up_mm": 380 },
    "axle_holes": [$(holes 20 '"forward_mm": %d')],
    "seat_holes": [$(holes 10 '"up_mm": 440, "forward_mm": %d')]
  },
  "rider": { "kg": 64, "push_n": { "left": 40, "right": 40 }, "brake_n": { "left": 90, "right": 90 } }
}
END

# Every seventh stretch is a descent that's too hard to climb on the way back, and every second
# stretch is 2 m long.
awk 'BEGIN {
  print "name,length_m,slope_pct,tilt_pct,surface"
  for (n = 1; n <= 20000; n++) print "street," (n % 2 ? 10 : 2) "," (n % 7 ? n % 3 : -12) "," (n % 5 - 2) ",asphalt"
}' > route.csv

cat > weigh-in.json <<END
{
  "axle": "h8", "seat": "h8", "balance_deg": 24.8,
  "rear_kg": { "left": 24.6, "right": 23.7 }, "caster_kg": { "left": 14.4, "right": 13.9 }
}
END

check_listing() {
  "$PROGRAM" profile.json route.csv "$@" > out
  awk '/^Beyond your strength/ { listing = 1 } listing && $2 == "street" { print $1, $3 }' out > listed
  awk 'BEGIN { for (n = 7; n <= 20000; n += 7) print n ". back" }' | diff - listed
}

check_listing
check_listing --weigh-in weigh-in.json
grep -q '^  Weighed  *h8  *h8  *48.3 kg  *28.3 kg ' out
check_listing --short 2
[ "$(grep -c '^  [0-9]*\. street (short) ' out)" = 10000 ]

# With every stretch 2 m long, they make one run of 40 km, and none is short.
sed 's/^street,10,/street,2,/' route.csv > pieces.csv
mv pieces.csv route.csv
check_listing --short 2
"$PROGRAM" profile.json route.csv | diff - out
