#!/bin/sh
# Running orders for 200 scenes at 30 sites over 60 dates.
set -eu

# Takes a line to add to each site.
write_survey() {
  awk -v more="$1" 'BEGIN {
    for (site = 0; site < 30; site++) {
      printf "site: Site %d\nposition: 51.5, -0.1\ntime zone: Europe/London\n%s\n", site, more
      for (camera = 0; camera < 8; camera++) printf "camera: %d, %d\n", camera, 45 * camera
      for (bearing = 0; bearing < 360; bearing += 5) printf "skyline: %d, 5\n", bearing
    }
  }' > survey.txt
}

awk 'BEGIN {
  print "scene,site,camera,light,minutes,prep"
  for (n = 0; n < 200; n++) printf "%d,Site %d,,side,50,10\n", n, n % 30
}' > scenes.csv

run() {
  "$PROGRAM" survey.txt --scenes scenes.csv --dates 2027-05-01..2027-06-29 --out cards "$@" > out
}

write_survey ""
run --hours 07:00-19:00
[ "$(grep -c '^2027' cards/running-order.csv)" = 200 ]

# The search has the most to do when nine scenes fit on a date in any order, and a tenth just fails.
write_survey "permit: 2027-05-01..2027-05-11, 00:00-24:00"
run --hours 08:00-17:59 --move 0
[ "$(grep -c '^2027' cards/running-order.csv)" = 99 ]
[ "$(grep -c 'no room$' cards/running-order.csv)" = 101 ]

# The same with rounding, where the search also reads the clocks. The first call is at 08:05.
run --hours 08:00-18:04 --move 0 --round 15
[ "$(grep -c '^2027' cards/running-order.csv)" = 99 ]
[ "$(grep -cE '^2027[^,]*,[^,]*,..:(00|15|30|45),' cards/running-order.csv)" = 99 ]
