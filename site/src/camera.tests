const screen = vec2(800, 500)

test "the camera can't leave the city, or get too close" {
  widest = Camera { center: vec2(200, -80), zoom: 2 }
  expect Camera { center: vec2(-900, 900), zoom: 0.1 }.kept_within(widest, screen) == widest
  expect Camera { center: vec2(-900, 900), zoom: 4 }.kept_within(widest, screen)
    == Camera { center: vec2(100, -17.5), zoom: 4 }
  expect Camera { center: vec2(50, -9), zoom: 9999 }.kept_within(widest, screen)
    == Camera { center: vec2(50, -9), zoom: 200 }
}

test "a window stays in sight all the way in to its close-up" {
  goal = Camera.around(vec2(20, -5), 4, screen)
  var camera = Camera.whole_city(190, screen)
  for _ in 0..100 {
    camera = camera.toward(goal, 0.1)
    point = camera.to_screen(goal.center, screen)
    expect 0 < point.x < 800 and 0 < point.y < 500
  }

  expect (camera.center - goal.center).length() < 0.01
}

test "the pointer finds the nearest window, if there's one in reach" {
  city = City(1)
  expect nearest_home(city, vec2(1.9, -0.1), 3) == 1
  expect nearest_home(city, vec2(-2, -0.5), 3) == 0
  expect nearest_home(city, vec2(-3, -0.5), 3) is none
}

test "a window is in sight until it's too far off the screen to be pointed at" {
  camera = Camera { center: vec2(50, -20), zoom: 100 }
  for way in [vec2(4, 0), vec2(-4, 0), vec2(0, 2.5), vec2(0, -2.5)] {
    expect camera.has_in_sight(camera.center + way + way.normalize_or_zero() * 0.7, screen)
    expect not camera.has_in_sight(camera.center + way + way.normalize_or_zero() * 0.8, screen)
  }
}
