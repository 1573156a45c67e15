scene,site,camera,light,minutes
4 Mara arrives,Mill Yard,Gate,behind,90
7 The handover,Mill Yard,,side,60
9 Close-ups,Mill Yard,Loading door,shade,120
12 The letter,Heath Ridge,Bench,behind,45
13 Picnic,Heath Ridge,Bench,shade,120
15 Walking home,Heath Ridge,Path,behind,30
