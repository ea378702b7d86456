# Each line has a mistake. Check it after rig.geo.
let on_map = hit then car_to_road[t]
let lidar_to_camera = lidar_to_car then camera_to_car
let stale = old_hit then lidar_to_car then car_to_road[t]
let beam: direction in lidar at t = ray
let drift = hit - old_hit
let middle = (hit + old_hit) / 2
