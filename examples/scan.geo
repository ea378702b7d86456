# One correct line, and one that forgets a conversion. Check it after rig.geo.
let in_car = hit then lidar_to_car
let on_map = hit then car_to_road[t]
