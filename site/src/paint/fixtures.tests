import test_tabs { BrowserTab, wait }
import ../camera { Camera, nearest_home }
import ../director
import ../looking { brightness, color_at, look, open_city }
import ../pointing { city_point, click_at }
import ../samples { default_screen }

with test_tabs

// Chooses a window, which brings the camera close to it.
fn look_closely(tab: BrowserTab, window: Vec2, city: City) -> Camera {
  click_at(tab, city_point(window))
  wait(8s)
  look(tab)
  director.close_up(nearest_home(city, window, 0.1) else panic("no window"), city, default_screen)
}

fn one_of(means: Means, city: City) -> Fixture {
  all = of(city).filter(fixture => fixture.means == means)
  all[all.size / 2]
}

test "a walkway's floor spans the gap between two balconies" {
  set_time_limit(16m)
  (tab, city) = (open_city(), City(1))
  walkway = one_of(:walkway, city)
  close = look_closely(tab, walkway.from, city)
  floor = color_at(tab, close, walkway.from + vec2(1.54, floor_depth + 0.025))
  wall = color_at(tab, close, walkway.from + vec2(1.54, -0.2))
  expect brightness(floor) + 20 < brightness(wall)
}

test "a string shows against the dark window that it leaves" {
  set_time_limit(16m)
  (tab, city) = (open_city(), City(1))
  string = one_of(:tin_can, city)
  close = look_closely(tab, string.from, city)
  on_string = string.point_at(0.004)
  expect brightness(color_at(tab, close, on_string))
    > brightness(color_at(tab, close, on_string - vec2(0, 0.1))) + 40
}

test "a pipe shows against the wall" {
  set_time_limit(16m)
  (tab, city) = (open_city(), City(1))
  pipe = one_of(:pipe, city)
  close = look_closely(tab, pipe.from, city)
  on_pipe = pipe.point_at(0) - vec2(0, 0.15)
  wall = color_at(tab, close, on_pipe + vec2(0.08, 0))
  expect brightness(color_at(tab, close, on_pipe)) + 20 < brightness(wall)
}
