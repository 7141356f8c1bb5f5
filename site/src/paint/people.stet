// What each tenant is doing. They act out the conversations of the ledger, and nothing else.
import shading { Quad, Rgba, Vec2, abs, random, rgb, sin, smoothstep, vec2 }
import ../city { City }
import ../timeline { Timeline }
import ./dusk { Dusk, forever, ink, seconds }
import ./figure { Pose }
import ./fixtures { Fixture, floor_depth }

type Role = teller | listener | oblivious | scandalised

// One person's part in a conversation, whose `fixture` starts at their own window. Once it `ends`,
// they stand there `until` their next part begins.
pub data Part {
  fixture: Fixture,
  role: Role,
  quirk: F32,
  begins: F32,
  ends: F32,
  until: F32 = forever,
}

pub fn of(timeline: Timeline, city: City) -> List<Part> {
  var parts = List<Part>()
  var latest: List<Size?> = List.filled(city.network.home_count(), none)
  for position, telling in timeline.tellings().sorted_by(it => it.begins) {
    (begins, ends) = (seconds(telling.begins), seconds(telling.ends))
    telling_role = if position == 0 { Role.oblivious } else { Role.teller }
    listening_role = if telling.listener == timeline.subject() {
      Role.scandalised
    } else {
      Role.listener
    }

    for (home, other, role) in [
      (telling.teller, telling.listener, telling_role),
      (telling.listener, telling.teller, listening_role),
    ] {
      if latest[home] is some(earlier) { parts[earlier].until = begins }
      latest[home] = parts.size
      parts.push(Part {
        fixture: Fixture.between(home, other, city),
        role,
        quirk: random(home),
        begins,
        ends,
      })
    }
  }

  parts
}

pub fn Part.quad(self, dusk: Dusk) -> Quad? {
  if not (@begins <= dusk.now < @until) { return none }
  Quad.square(@pose(dusk.now).feet - vec2(0, 0.35), 0.52)
}

// The subject's window is unlit, so they're picked out by the last of the daylight.
pub fn Part.color_at(self, at: Vec2, dusk: Dusk) -> Rgba {
  is_in_the_dark = @role == :oblivious or (@role == :scandalised and dusk.now < @ends)
  color = if is_in_the_dark { rgb(0.09, 0.1, 0.19) } else { ink }
  color.opaque() * (@pose(dusk.now).coverage(at, @quirk, dusk.pixel) * dusk.closeness())
}

// Everybody starts and finishes a conversation at rest, so one part flows into the next.
fn Part.pose(self, now: F32) -> Pose {
  facing: F32 = if @fixture.to.x < @fixture.from.x { -1 } else { 1 }
  sway = sin(now * 0.6 + @quirk * 90)
  rest = Pose { feet: @fixture.from + vec2(sway * 0.07, floor_depth), facing, lean: sway * 0.06 }
  if @role == :oblivious { return rest }
  if @role == :scandalised and now >= @ends { return aghast(rest, now - @ends) }

  effort = smoothstep(0, 0.3, min(now - @begins, @ends - now))
  busy = if @role == :teller { @speaking(rest, now) } else { @listening(rest) }
  Pose { ..rest + (busy - rest) * effort, facing: busy.facing }
}

fn Part.speaking(self, rest: Pose, now: F32) -> Pose {
  (beat, forward) = (sin(now * 13 + @quirk * 9), vec2(rest.facing, 0))
  match @fixture.means {
    :balcony => Pose {
      ..rest,
      feet: rest.feet + forward * 0.2,
      lean: 0.65,
      arm: 2.2 + beat * 0.3,
      other_arm: -0.9,
    }
    :pipe => Pose {
      ..rest,
      feet: rest.feet + forward * 0.19,
      lean: 0.2 - beat * 0.12,
      arm: 1.8 + beat * 0.6,
      stride: 0.35,
    }
    :tin_can => Pose { ..rest, lean: -0.2 + beat * 0.04, arm: 2.1, other_arm: 1.8 }
    :walkway => @hurrying(rest, now)
  }
}

// The teller runs along the walkway, has a word, and runs home.
fn Part.hurrying(self, rest: Pose, now: F32) -> Pose {
  from_middle = (now - @begins) / (@ends - @begins) - 0.5
  way = (@fixture.to.x - @fixture.from.x - rest.facing * 0.55)
    * smoothstep(0.5, 0.1, abs(from_middle))
  (speed, swing) = (smoothstep(0.1, 0.2, abs(from_middle)), sin(now * 17))
  Pose {
    feet: rest.feet + vec2(way, abs(swing) * speed * -0.04),
    facing: if from_middle > 0.12 { -rest.facing } else { rest.facing },
    lean: 0.35,
    arm: 2 * (1 - speed) + swing * (0.3 + speed),
    other_arm: -swing * speed,
    stride: 0.12 + abs(swing) * speed * 0.6,
  }
}

fn Part.listening(self, rest: Pose) -> Pose {
  Pose { ..rest, feet: rest.feet + vec2(rest.facing * 0.14, 0), lean: 0.45, other_arm: -2.7 }
}

// Both arms go up, and the subject hops with delighted outrage.
fn aghast(rest: Pose, elapsed: F32) -> Pose {
  shock = smoothstep(0, 0.15, elapsed) * smoothstep(2.5, 2.1, elapsed)
  arm = 0.25 + shock * (2.1 + sin(elapsed * 20) * 0.25)
  Pose {
    ..rest,
    feet: rest.feet - vec2(0, abs(sin(elapsed * 7)) * 0.1 * shock),
    arm,
    other_arm: -arm,
    stride: 0.12 + shock * 0.3,
  }
}
