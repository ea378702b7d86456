// Exact arithmetic on coordinates, as a simulator would do it, with no idea of frames or steps.
import random { Rng }

// Arithmetic is done modulo a prime, so that it's exact even with division, and can't overflow.
pub const prime = 10_007

fn reduced(n: Int) -> Int { n.floor_mod(prime) }

// By Fermat's little theorem. It's 0 for 0.
fn reciprocal(n: Int) -> Int {
  var product = 1, square = n, exponent = prime - 2
  while exponent > 0 {
    if exponent % 2 == 1 { product = reduced(product * square) }
    square = reduced(square * square)
    exponent /= 2
  }

  product
}

expect reduced(reciprocal(1234) * 1234) == 1

pub data Triple { x: Int, y: Int, z: Int }

pub fn triple(x: Int, y: Int, z: Int) -> Triple {
  Triple { x: reduced(x), y: reduced(y), z: reduced(z) }
}

fn Triple.plus(self, b: Triple) -> Triple { triple(@x + b.x, @y + b.y, @z + b.z) }
fn Triple.times(self, k: Int) -> Triple { triple(@x * k, @y * k, @z * k) }
fn Triple.dot(self, b: Triple) -> Int { reduced(@x * b.x + @y * b.y + @z * b.z) }

fn Triple.cross(self, b: Triple) -> Triple {
  triple(@y * b.z - @z * b.y, @z * b.x - @x * b.z, @x * b.y - @y * b.x)
}

pub fn any_triple(edit rng: Rng) -> Triple {
  triple(rng.below(prime), rng.below(prime), rng.below(prime))
}

// A rigid motion. It turns by right angles, so that everything stays a whole number.
pub data Pose { x: Triple, y: Triple, z: Triple, origin: Triple }

pub const unmoved = Pose {
  x: Triple { x: 1, y: 0, z: 0 },
  y: Triple { x: 0, y: 1, z: 0 },
  z: Triple { x: 0, y: 0, z: 1 },
  origin: Triple { x: 0, y: 0, z: 0 },
}

fn Pose.turn(self, v: Triple) -> Triple { @x.times(v.x).plus(@y.times(v.y)).plus(@z.times(v.z)) }
fn Pose.turn_back(self, v: Triple) -> Triple { Triple { x: @x.dot(v), y: @y.dot(v), z: @z.dot(v) } }

pub fn Pose.then(self, next: Pose) -> Pose {
  Pose {
    x: next.turn(@x),
    y: next.turn(@y),
    z: next.turn(@z),
    origin: next.turn(@origin).plus(next.origin),
  }
}

pub fn Pose.inverse(self) -> Pose {
  Pose {
    x: @turn_back(unmoved.x),
    y: @turn_back(unmoved.y),
    z: @turn_back(unmoved.z),
    origin: @turn_back(@origin).times(-1),
  }
}

pub fn any_pose(edit rng: Rng) -> Pose {
  axes = [unmoved.x, unmoved.y, unmoved.z]
  first = rng.below(3)
  x = axes[first].times(rng.below(2) * 2 - 1)
  y = axes[(first + 1 + rng.below(2)) % 3].times(rng.below(2) * 2 - 1)
  Pose { x, y, z: x.cross(y), origin: any_triple(edit rng) }
}

// What a simulator would hold: numbers, with no frame or step.
pub type Numbers = number(Int) | point(Triple) | direction(Triple) | transform(Pose)

pub fn compute(operator: Str, left: Numbers, right: Numbers) -> Numbers {
  match (operator, left, right) {
    ("then", :point(p), :transform(t)) => :point(t.turn(p).plus(t.origin))
    ("then", :direction(d), :transform(t)) => :direction(t.turn(d))
    ("then", :transform(a), :transform(b)) => :transform(a.then(b))
    ("+", :point(a), :direction(b)) | ("+", :direction(a), :point(b)) => :point(a.plus(b))
    ("+", :direction(a), :direction(b)) => :direction(a.plus(b))
    ("-", :point(a), :direction(b)) => :point(a.plus(b.times(-1)))
    ("-", :point(a), :point(b)) | ("-", :direction(a), :direction(b)) =>
      :direction(a.plus(b.times(-1)))
    ("*", :direction(d), :number(k)) | ("*", :number(k), :direction(d)) => :direction(d.times(k))
    ("/", _, :number(k)) => compute("*", left, :number(reciprocal(k)))
    ("+", :number(a), :number(b)) => :number(reduced(a + b))
    ("-", :number(a), :number(b)) => :number(reduced(a - b))
    ("*", :number(a), :number(b)) => :number(reduced(a * b))
    ("cross", :direction(a), :direction(b)) => :direction(a.cross(b))
    ("dot", :direction(a), :direction(b)) => :number(a.dot(b))
    else => panic("random code has operands of the right sorts")
  }
}
