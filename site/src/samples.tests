// The rumour and the screens that most tests use.
import shading { Vec2, vec2 }
import ./camera { Camera, window_center }
import ./city { City }
import ./network { Home }
import ./story { Detail, Story }
import ./timeline { Timeline }
import ./tuba { Tuba }
import ./vocabulary { phrase }

// The two smallest screens that the page is meant for, and a large one.
pub const sideways_phone = vec2(844, 390)
pub const upright_phone = vec2(390, 760)
pub const laptop = vec2(1280, 760)
pub const supported_screens = [sideways_phone, upright_phone, laptop]

// A page opens at this size unless its test asks for another. It shows the whole of city 1 with
// windows that are just two pixels wide.
pub const default_screen = vec2(872, 560)

pub const baker: Home = 20_000

pub fn bakers_floor() -> Size { City(1).floor_of(baker) }

// The middle of a home's window, as a point of city 1.
pub fn window_of(home: Home) -> Vec2 { window_center(City(1).address(home)) }

// The camera of a fresh page, on the default screen.
pub fn whole_city() -> Camera { Camera.whole_city(City(1).height(), default_screen) }

// "The baker on the thirteenth floor has bought a second goldfish." It's what a fresh page plays if
// it's given the baker's window and the first secret that it offers.
pub fn goldfish() -> Timeline { Timeline(City(1), baker, Story {}, 0) }

// With three tubas, it has far more branches, and the same mishearing is often made twice.
pub fn noisy_goldfish() -> Timeline {
  (city, quiet) = (City(1), goldfish())
  var timeline = quiet
  for position in [3, 900, 9000] {
    player = quiet.tellings()[position].listener
    timeline = timeline.with_tuba(Tuba { player, begins: 0 }, city)
  }

  timeline
}

// How the page should word a story.
pub fn sentence(story: Story, floor: Size) -> Text {
  "The {Detail.all.map(detail => phrase(story, detail, floor)).join(" ")}."
}

// Most versions of the goldfish rumour begin alike, so tests write "…" for those words.
pub fn shortened(words: Str) -> Text { words.replace("The baker on the thirteenth floor", "…") }
