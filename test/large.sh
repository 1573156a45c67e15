#!/bin/sh
# A whole year, for 5 sites with a reading at every degree, and 100 scenes.
set -eu

awk 'BEGIN {
  for (site = 0; site < 5; site++) {
    printf "site: Site %d\nposition: %d, 10\ntime zone: Europe/Berlin\n", site, 40 * site - 80
    for (camera = 0; camera < 4; camera++) printf "camera: %d, %d\n", camera, 90 * camera
    for (bearing = 0; bearing < 360; bearing++) printf "skyline: %d, %d\n", bearing, bearing % 40
  }
}' > survey.txt

awk 'BEGIN {
  split("behind side shade", lights)
  print "scene,site,camera,light,minutes"
  for (n = 0; n < 100; n++) printf "%d,Site %d,%d,%s,30\n", n, n % 5, n % 4, lights[n % 3 + 1]
}' > scenes.csv

"$PROGRAM" survey.txt --scenes scenes.csv --dates 2027-01-01..2027-12-31 --out cards > out
[ "$(grep -c window out)" = 100 ]
for site in 0 1 2 3 4; do grep -q 'Fri 31 Dec 2027' "cards/site-$site.html"; done
