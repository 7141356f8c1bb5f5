// The page's state: the city, the rumour that's crossing it, and how far that has got.
import browser
import router
import ./city { City }
import ./family
import ./ledger { Time }
import ./network { Home }
import ./story { Story }
import ./timeline { Timeline }
import ./tuba { Tuba }

pub var city = Frozen.of(City(seed_in_address() else 1))

// What the address called the city when it was built.
var city_name = router.query("city")

// The page says so until a window is chosen.
pub var is_city_a_stand_in = has_bad_seed()

pub var subject: Home? = none
pub var timeline: Frozen<Timeline>? = none
pub var now: Time = 0
pub var is_paused = false

// The branch at which the family tree is open, or none while it's closed.
pub var chosen_branch: Size? = none

// This changes whenever the GPU needs a new copy of the city or the rumour.
pub var edition = 0

// The same window and secret play out differently each time.
var attempt = 0

pub live act = @timeline.map(playing => playing.act_at(@now))
pub live is_over = @now == @timeline?.ends
pub live traced_count = @timeline.map(playing => playing.traced_count(@now)) else 0
pub live turning_points = @timeline.map(playing => playing.turning_points(@traced_count)) else []
pub live tubas_out = @timeline.map(playing => playing.tubas_out(@now)) else []
pub live subject_floor = @subject.map(home => @city.floor_of(home)) else 0

fn seed_in_address() -> u32? { u32.of(try (try router.query("city")).to_int()) }

fn has_bad_seed() -> Bool {
  router.query("city") is not none and seed_in_address() is none
}

// The seed goes in the page's address, so that a city can be shared, and Back returns to the last.
pub fn visit_another_city() { router.step("?city={2 + Random.below(999_998)}") }

task follow_the_address {
  restart on router.query("city")

  if router.query("city") != @city_name {
    @city_name = router.query("city")
    @city = Frozen.of(City(seed_in_address() else 1))
    arrive()
  }
}

// A browser may keep a page that's been left, rumour and all, and show it again at Back or Forward.
task arrive_at_a_kept_page {
  window.on_pageshow(event => if event.persisted { arrive() })
}

fn arrive() {
  @is_city_a_stand_in = has_bad_seed()
  forget()
}

pub fn choose(home: Home) { (@subject, @is_city_a_stand_in) = (home, false) }

pub fn choose_for_viewer() {
  town = @city
  ninth_floors =
    List.filled_by(town.network.home_count(), home => home).filter(home => town.floor_of(home) == 9)
  choose(ninth_floors[Random.below(ninth_floors.size)])
}

pub fn whisper(secret: Story) {
  home = @subject else return
  @timeline = Frozen.of(Timeline(@city.value, home, secret, @attempt))
  replay()
  @edition += 1
}

pub fn has_tuba_out(home: Home) -> Bool { @tubas_out.any(tuba => tuba.player == home) }

// The rumour is worked out again, and goes differently from now on.
pub fn start_tuba(home: Home) {
  playing = @timeline else return
  tuba = Tuba { player: home, begins: @now }
  @timeline = Frozen.of(playing.with_tuba(tuba, @city.value))
  @edition += 1
}

pub fn choose_branch(branch: Size) {
  playing = @timeline else return
  @chosen_branch = family.nearest_born(branch, playing.value, @now)
}

pub fn open_branch(home: Home) { @chosen_branch = @timeline?.branch_at(home, @now) }

pub fn close_tree() { @chosen_branch = none }

// Puts all the lights out, ready for another secret.
pub fn forget() {
  (@subject, @timeline, @now) = (none, none, 0)
  close_tree()
  @attempt += 1
  @edition += 1
}

pub fn replay() {
  seek(0)
  @is_paused = false
}

pub fn pause_at(time: Time) {
  seek(time)
  @is_paused = true
}

pub fn toggle_pause() { @is_paused = not @is_paused }

// A rewind may unmake the chosen branch, and an ancestor is then chosen for good.
pub fn seek(time: Int) {
  @now = time.clamp(0, @timeline?.ends else 0)
  if @chosen_branch is some(branch) { choose_branch(branch) }
}

pub fn advance(seconds: F32) {
  if not @is_paused {
    seek(@now + (seconds * 1000).round().to_int_clamped(0, 1_000_000))
  }
}
