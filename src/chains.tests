import ./rig { checker_for_rig }
import ./syntax { Name, Span }

fn chain_text(from: Str, to: Str) -> Text {
  scope = checker_for_rig().scope
  [start, end] = [from, to].map(text => scope.frame(Name { text, span: Span { start: 0, end: 0 } }))
    else panic("there are two")
  chain = between(scope.tree, start, end, Step { base: Frozen.of<Text>("t"), offset: -1 })
    else return "none"
  "{chain.stops(scope.tree)}: {chain.code(scope.tree)}"
}

test chain_text {
  "car", "car"      => "none"
  "lidar", "camera" => "lidar -> car -> camera: lidar_to_car then inverse(camera_mount)"
  "mast", "car"     => "mast -> road -> car: mast_to_road then inverse(car_to_road[t-1])"
  "truck", "road"   => "truck -> road: truck_to_road[t-1]"
}
