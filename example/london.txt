# A yard between warehouses, measured all the way around.
site: Mill Yard
position: 51.5033, -0.0755
time zone: Europe/London
declination: 1

camera: Gate, 270
camera: Loading door, 160

# Bearing, height. A wall's edge has a reading on each side.
skyline: 0, 14
skyline: 25, 16
skyline: 44, 15
skyline: 45, 33
skyline: 65, 37
skyline: 85, 38
skyline: 100, 36
skyline: 109, 34
skyline: 110, 12
skyline: 140, 10
skyline: 170, 11
skyline: 194, 12
skyline: 195, 68
skyline: 221, 68
skyline: 222, 20
skyline: 245, 18
skyline: 265, 10
skyline: 285, 7
skyline: 305, 8
skyline: 330, 13

# The scout couldn't get a view to the west.
site: Heath Ridge
position: 51.5608, -0.1629
time zone: Europe/London

camera: Bench, 80
camera: Path, 290

skyline: 20, 4
skyline: 50, 3
skyline: 70, 9
skyline: 90, 17
skyline: 110, 19
skyline: 135, 8
skyline: 170, 2
skyline: 210, 3
