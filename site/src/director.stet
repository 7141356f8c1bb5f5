// Where the camera goes, and how fast the clock runs, unless the viewer takes over.
import shading { Vec2, sqrt }
import ./camera { Camera, window_center }
import ./city { City }
import ./ledger { Time }
import ./network { Home }
import ./timeline { Act, Timeline }

// A close-up shows this many windows to each side of the subject's.
const close_up_radius: F32 = 3.6

pub fn close_up(home: Home, city: City, screen: Vec2) -> Camera {
  Camera.around(window_center(city.address(home)), close_up_radius, screen)
}

// The camera keeps to the subject. It pulls back with the news, and closes in with the race.
pub fn shot(timeline: Timeline, now: Time, city: City, screen: Vec2) -> Camera {
  subject = window_center(city.address(timeline.subject()))
  reach: F32 = match timeline.act_at(now) {
    :glimpse | :doorstep | :scandal => 0
    :spreading => sqrt(F32(timeline.lit_count(now))) * 1.15
    :race => {
      leader = timeline.winning_chain.last_where(telling => telling.begins <= now)
        else panic("a chain begins at 0")
      (window_center(city.address(leader.teller)) - subject).length() * 1.7
    }
    :reveal => return Camera.whole_city(city.height(), screen)
  }

  Camera.around(subject, close_up_radius + reach, screen)
}

// Seen from close by, people move at their own speed. From across the harbour, time flies.
pub fn pace(act: Act, zoom: F32) -> F32 {
  if act is :spreading | :race { (70 / zoom).clamp(1, 10) } else { 1 }
}
