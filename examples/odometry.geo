# Odometry, from the measurements to a point on the map. Check it after rig.geo.
input old_gps: transform car -> road at t-1       # the last fix
input wheel: transform car at t-1 -> car at t     # from the wheels
input icp: transform lidar at t-1 -> lidar at t   # from matching two scans

# Seed the scan match from the wheels, and see how well it fits.
let seed: transform lidar at t-1 -> lidar at t = lidar_to_car then wheel then inverse(lidar_to_car)
let residual = length(hit - (old_hit then icp))

# Dead reckoning: go back to where the car was, and from there to the road.
let pose: transform car -> road at t = inverse(wheel) then old_gps
let on_map = hit then lidar_to_car then pose

# When a new fix comes, compare the wheels with how the car really moved.
input gps: transform car -> road at t
let ego = motion(old_gps, gps)
let slip: transform car -> car at t-1 = wheel then inverse(ego)
