// While two people talk, a spark of the teller's colour crosses from one to the other.
import shading { Quad, Rgba, Vec2, white }
import ../city { City }
import ../timeline { Timeline }
import ./dusk { Dusk, seconds }
import ./fixtures { Fixture }
import ./windows { lamplight }

pub data Spark { fixture: Fixture, hue: F32, begins: F32, ends: F32 }

// The first entry of the ledger is only a glimpse, so it has no spark.
pub fn of(timeline: Timeline, city: City) -> List<Spark> {
  tellings = timeline.tellings()
  tellings[1..].map(telling => Spark {
    fixture: Fixture.between(telling.teller, telling.listener, city),
    hue: F32(tellings[telling.source].hue),
    begins: seconds(telling.begins),
    ends: seconds(telling.ends),
  })
}

fn Spark.center(self, dusk: Dusk) -> Vec2 {
  @fixture.point_at((dusk.now - @begins) / (@ends - @begins))
}

// The few sparks of the race are large enough to follow from across the harbour.
fn radius(dusk: Dusk) -> F32 { max(0.25, (4 + dusk.hush * 20) / dusk.zoom) }

pub fn Spark.quad(self, dusk: Dusk) -> Quad? {
  if @begins <= dusk.now < @ends { Quad.square(@center(dusk), radius(dusk)) } else { none }
}

pub fn Spark.color_at(self, at: Vec2, dusk: Dusk) -> Rgba {
  nearness = max(1 - (at - @center(dusk)).length() / radius(dusk), 0)
  (lamplight(@hue) * (nearness.powi(3) * 3) + white * (nearness.powi(9) * 5)).with_alpha(0)
}
