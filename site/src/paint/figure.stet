// The silhouettes of the tenants and their cats.
import shading { Vec2, abs, direction, fract, vec2 }
import ./shapes { box, disc, stroke }

// `facing` is 1 for right and -1 for left. The angles are in radians: `lean` is forward from
// upright, an arm's is forward from hanging straight down, and `stride` is how far the legs are
// parted.
pub data Pose {
  feet: Vec2,
  facing: F32,
  lean: F32 = 0,
  arm: F32 = 0.25,
  other_arm: F32 = -0.25,
  stride: F32 = 0.12,
}

pub Pose is vector

// How much of the pixel at a point the figure covers. `quirk` picks its build and its hat.
pub fn Pose.coverage(self, at: Vec2, quirk: F32, pixel: F32) -> F32 {
  local = (at - @feet) * vec2(@facing, 1) / (0.88 + fract(quirk * 17) * 0.16)
  legs = limb(vec2(abs(local.x), local.y + 0.22), @stride, 0.22, pixel)

  // Everything else is measured from the hips, and leans with them.
  upper = (local + vec2(0, 0.23)).rotate(direction(-@lean))
  body = stroke(upper, vec2(0, -0.02), vec2(0, -0.15), 0.05 + fract(quirk * 29) * 0.03, pixel)
  from_shoulder = upper + vec2(0, 0.18)
  arms = max(limb(from_shoulder, @arm, 0.21, pixel), limb(from_shoulder, @other_arm, 0.21, pixel))
  skirt = if 0.34 < fract(quirk * 41) < 0.75 {
    box(local + vec2(0, 0.15), 0.14 + local.y * 0.33, 0.08, pixel)
  } else {
    0
  }

  max(max(max(legs, skirt), body), max(arms, head(upper + vec2(0, 0.28), quirk, pixel)))
}

fn limb(from_joint: Vec2, angle: F32, length: F32, pixel: F32) -> F32 {
  stroke(from_joint, Vec2.zero(), vec2(angle.sin(), angle.cos()) * length, 0.02, pixel)
}

fn head(local: Vec2, quirk: F32, pixel: F32) -> F32 {
  face = max(disc(local, 0.062, pixel), disc(local - vec2(0.067, 0.008), 0.019, pixel))
  brim = box(local + vec2(0, 0.045), 0.095, 0.01, pixel)
  hat = match fract(quirk * 41) {
    // A top hat.
    chance if chance < 0.17 => max(brim, box(local + vec2(0, 0.1), 0.05, 0.06, pixel))
    chance if chance < 0.34 => max(brim, disc(local + vec2(0, 0.055), 0.057, pixel))  // A bowler.
    chance if chance < 0.6 => disc(local + vec2(0.06, 0.055), 0.038, pixel)           // A bun.
    // A beehive.
    chance if chance < 0.75 => stroke(local, Vec2.zero(), vec2(-0.035, -0.1), 0.052, pixel)
    else => 0
  }

  max(face, hat)
}

// A cat that's sitting at (0, 0), and swishing its tail.
pub fn cat(local: Vec2, time: F32, pixel: F32) -> F32 {
  body = max(disc(local + vec2(0, 0.05), 0.055, pixel), disc(local + vec2(0, 0.13), 0.038, pixel))
  ears = stroke(vec2(abs(local.x), local.y), vec2(0.02, -0.14), vec2(0.03, -0.18), 0.009, pixel)
  tail = stroke(local, Vec2.zero(), vec2((time * 2).sin() * 0.06, 0.14), 0.011, pixel)
  max(body, max(ears, tail))
}
