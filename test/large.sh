#!/bin/sh
# Runs the built program, $PROGRAM, on a long file, a long line and a deep tree.
set -eu

# Checks the file `in`, and compares the exit code and the last line.
expect_summary() {
  code=0
  "$PROGRAM" in > out || code=$?
  actual="$code $(tail -n 1 out)"
  [ "$actual" = "$1" ] || { echo "expected '$1', but got '$actual'"; exit 1; }
}

cat > rig <<'END'
frame road
frame car in road moving
frame lidar in car fixed
step t
input hit: point in lidar at t
input up: direction in car
END

{ cat rig; seq 100000 | sed 's/.*/let p& = hit then car_to_road[t]/'; } > in
expect_summary '1 Found 100,000 problems.'

# The repaired lines make a program that passes.
{ cat rig; sed -n 's/^  repaired: //p' out; } > in
expect_summary '0 Checked 100,002 values, and found no problems.'

{ cat rig; printf 'let far = hit'; seq 50000 | sed 's/.*/ + up - up/' | tr -d '\n'; } > in
expect_summary '1 Found 1 problem.'

# Every link takes its step from the far end of the line.
{
  cat rig
  printf 'let far = '
  seq 50000 | sed 's/.*/(up then car_to_road) + /' | tr -d '\n'
  echo '(up then car_to_road[7])'
} > in
expect_summary '1 Found 50,000 problems.'
[ "$(grep -c 'by car_to_road\[7\]$' out)" = 50000 ]

# Each stale part of a long transform is replaced, and the measured one is kept.
{
  cat rig
  echo 'input calib: transform lidar -> car'
  printf 'let far = hit then (calib'
  seq 25000 | sed 's/.*/ then car_to_road[7] then inverse(car_to_road[7])/' | tr -d '\n'
  echo ')'
} > in
expect_summary '1 Found 1 problem.'
[ "$(grep -c 'by car_to_road\[t\]$' out)" = 50000 ]
grep -q '^  repaired: let far = hit then (calib then car_to_road\[t\] then ' out

# Each held estimate in a long transform is kept, and each that isn't held is replaced.
{
  cat rig
  echo 'input est: transform lidar -> car at t-1'
  printf 'let far = hit then (hold(est)'
  seq 50000 | sed 's/.*/ then inverse(est) then hold(est)/' | tr -d '\n'
  echo ')'
} > in
expect_summary '1 Found 1 problem.'
[ "$(grep '^  repaired: ' out | grep -o 'hold(est)' | wc -l)" = 50001 ]
[ "$(grep '^  repaired: ' out | grep -o 'inverse(lidar_to_car)' | wc -l)" = 50000 ]

# Each mistake in a long calibration is mended inside its `hold`.
{
  cat rig
  echo 'input est: transform lidar -> car at t-1'
  printf 'let far = hit then hold(est'
  seq 50000 | sed 's/.*/ then car_to_road[t-1] then inverse(car_to_road[t])/' | tr -d '\n'
  echo ')'
} > in
expect_summary '1 Found 50,000 problems.'
{ head -n 7 in; sed -n 's/^  repaired: //p' out; } > mended
grep -q '^let far = hit then hold(est then .* then inverse(car_to_road\[t-1\]))$' mended
mv mended in
expect_summary '0 Checked 4 values, and found no problems.'

# Each repair inverts all that comes before it, and then the stale parts of that nest are replaced.
{
  cat rig
  echo 'input calib: transform lidar -> car'
  echo 'input gps: transform car -> road at 7'
  echo 'input view: transform road -> lidar at 7'
  printf 'let far = hit then inverse(inverse(calib)'
  seq 17000 | sed 's/.*/ then gps then calib then view/' | tr -d '\n'
  echo ')'
} > in
expect_summary '1 Found 51,001 problems.'
grep -q 'nested too deeply, so split it up$' out

# Each link in a long drive takes its step from the motion before it.
{
  cat rig
  seq 50000 | awk '{ print "input m" $1 ": transform car at " ($1 - 1) " -> car at " $1 }'
  printf 'let far: direction in car at 50000 = up'
  seq 50000 | sed 's/.*/ then car_to_road then inverse(car_to_road) then m&/' | tr -d '\n'
} > in
expect_summary '1 Found 100,000 problems.'
grep -q 'then inverse(car_to_road\[49999\]) then m50000$' out

# Each `motion` in a long drive takes its steps from its two sides.
{
  cat rig
  printf 'let far = car_to_road[0] then inverse(car_to_road[0])'
  seq 25000 | sed 's/.*/ then motion(car_to_road, car_to_road) then car_to_road[&] then inverse(car_to_road[&])/' | tr -d '\n'
} > in
expect_summary '1 Found 50,000 problems.'
grep -q '^  repaired: .* then motion(car_to_road\[24999\], car_to_road\[25000\]) then ' out

{
  echo 'frame f0'
  seq 100000 | awk '{ print "frame f" $1 " in f" ($1 - 1) " moving" }'
  echo 'input p: point in f100000 at 0'
  echo 'let q: point in f0 at 0 = p'
} > in
expect_summary '1 Found 1 problem.'
grep -q 'then f2_to_f1\[0\] then f1_to_f0\[0\]$' out
