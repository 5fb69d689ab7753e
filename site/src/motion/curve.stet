import math { tau }
import ../dance/floor { Stance }

// A dancer in motion. `heading` is in quarter turns clockwise from north, and may pass 4.
pub data Pose { x: F64, y: F64, heading: F64 }

pub fn Pose.from(stance: Stance) -> Pose {
  Pose { x: F64(stance.spot.x), y: F64(stance.spot.y), heading: F64(Int(stance.facing)) }
}

// Returns the pose that's `distance` from this one, in the direction of `bearing`.
pub fn Pose.out(self, bearing: F64, distance: F64, heading: F64) -> Pose {
  angle = bearing * tau / 4.0
  Pose { x: @x + distance * angle.sin(), y: @y + distance * angle.cos(), heading }
}

pub fn Pose.bearing_to(self, other: Pose) -> F64 { (other.x - @x).atan2(other.y - @y) * 4.0 / tau }

// Follows a smooth curve through the poses, as `progress` goes from 0 to 1.
pub fn along(poses: [Pose], progress: F64) -> Pose {
  require poses.size >= 2

  last = poses.size - 1
  position = progress * F64(last)
  at = position.floor().to_int_clamped(0, last - 1)
  (a, b, c, d) = (poses[max(at - 1, 0)], poses[at], poses[at + 1], poses[min(at + 2, last)])
  t = position - F64(at)
  Pose {
    x: catmull_rom(a.x, b.x, c.x, d.x, t),
    y: catmull_rom(a.y, b.y, c.y, d.y, t),
    heading: b.heading + (c.heading - b.heading) * t,
  }
}

fn catmull_rom(a: F64, b: F64, c: F64, d: F64, t: F64) -> F64 {
  b + 0.5 * t * (c - a + t * (2.0 * a - 5.0 * b + 4.0 * c - d + t * (3.0 * (b - c) + d - a)))
}
