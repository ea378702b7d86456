# The frames of a test vehicle, and of a truck that it follows.
frame road
frame car in road moving
frame lidar in car fixed
frame camera in car fixed
frame truck in road moving

step t

let bumper: point in car = (3.8, 0, 0.5)
let hitch: point in truck = (-6.2, 0, 0.9)
input hit: point in lidar at t
input old_hit: point in lidar at t-1
input ray: direction in camera at t
