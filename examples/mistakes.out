mistakes.geo:2:23: error: frames don't match: a point in lidar at t is followed by a transform car -> road at t
  | let on_map = hit then car_to_road[t]
  |                       ^^^^^^^^^^^^^^
  chain: lidar -> car, by lidar_to_car
  repaired: let on_map = hit then lidar_to_car then car_to_road[t]

mistakes.geo:3:41: error: frames don't match: a transform lidar -> car is followed by a transform camera -> car
  | let lidar_to_camera = lidar_to_car then camera_to_car
  |                                         ^^^^^^^^^^^^^
  help: this transform leads the opposite way, so it needs inverting
  repaired: let lidar_to_camera = lidar_to_car then inverse(camera_to_car)

mistakes.geo:4:44: error: time steps don't match: a point in car at t-1 is followed by a transform car -> road at t
  | let stale = old_hit then lidar_to_car then car_to_road[t]
  |                                            ^^^^^^^^^^^^^^
  help: this transform is only valid at t, so replace it
  chain: car -> road, by car_to_road[t-1]
  repaired: let stale = old_hit then lidar_to_car then car_to_road[t-1]

mistakes.geo:5:37: error: expected a direction in lidar at t, but this is a direction in camera at t
  | let beam: direction in lidar at t = ray
  |                                     ^^^
  chain: camera -> car -> lidar, by camera_to_car then inverse(lidar_to_car)
  repaired: let beam: direction in lidar at t = ray then camera_to_car then inverse(lidar_to_car)

mistakes.geo:6:13: error: time steps don't match: `-` has a point in lidar at t and a point in lidar at t-1
  | let drift = hit - old_hit
  |             ^^^^^^^^^^^^^
  chain: lidar -> car -> road, by lidar_to_car then car_to_road[t-1]
  assumes: it stands still in road between t-1 and t
  chain: road -> car -> lidar, by inverse(car_to_road[t]) then inverse(lidar_to_car)
  repaired: let drift = hit - (hold(old_hit then lidar_to_car then car_to_road[t-1]) then inverse(car_to_road[t]) then inverse(lidar_to_car))

mistakes.geo:7:15: error: two points can't be added
  | let middle = (hit + old_hit) / 2
  |               ^^^^^^^^^^^^^
  help: add a direction to a point instead. The midpoint of a and b is `a + (b - a) / 2`

Found 6 problems.
