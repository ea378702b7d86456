# A calibration that's estimated while driving, and then kept. Check it after rig.geo.
input est: transform lidar -> car at t-1              # from the estimator
let mount = hold(est)                                 # transform lidar -> car, with no step
let on_map = hit then mount then car_to_road[t]

# Or work it out from two fixes of one moment.
input old_fix: transform lidar -> road at t-1
input old_gps: transform car -> road at t-1
let found: transform lidar -> car = hold(old_fix then inverse(old_gps))
let gap = length((hit then found) - (hit then mount))
