# Correct code. Check it after rig.geo.
let lidar_to_camera = lidar_to_car then inverse(camera_to_car)
let in_view = hit then lidar_to_camera
let clearance = length((hit then lidar_to_car) - bumper)
let gap = (hitch then truck_to_road[t] then inverse(car_to_road[t])) - bumper

# A parked obstacle from the last scan, as the car sees it now.
let parked = hold(old_hit then lidar_to_car then car_to_road[t-1])
let parked_now = parked then inverse(car_to_road[t])
