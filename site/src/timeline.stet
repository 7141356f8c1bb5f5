// A rumour, indexed so that the page can ask how things stand at any moment.
import ./city { City }
import ./genealogy { Genealogy }
import ./hearings { count_lit, count_past, is_ascending, is_index_of }
import ./highlights { Highlight }
import ./ledger { Telling, Time, passes_on }
import ./network { Home }
import ./rumour { Rumour, have_all_others_heard }
import ./story { Story }
import ./tuba { Tuba, are_cut_short }

pub type Act = glimpse | spreading | race | doorstep | scandal | reveal

const glimpse_length = 7000
const doorstep_length = 9000
const scandal_length = 12_000
const tail_length = 30_000

// How long the winning chain takes to light up, once the camera has pulled back.
const pull_back_length = 2500
const tracing_length = 14_000

// `heard` lists the positions of each home's tellings, in the order that they end. The two lists of
// times are sorted too.
pub type Timeline {
  pub readonly rumour: Rumour,
  pub readonly heard: List<List<Size>>,
  pub readonly genealogy: Genealogy,
  pub readonly winning_chain: List<Telling>,
  pub readonly ends: Time,
  pub readonly tubas_as_started: List<Tuba>,
  attempt: Int,
  highlights: List<Highlight>,
  lighting_times: List<Time>,
  version_times: List<Time>,
}
  claim @heard.size == @rumour.ledger.network.home_count()
    and is_index_of(@heard, @rumour.ledger.tellings)
  claim are_cut_short(@rumour.tubas_as_put_away, @tubas_as_started)
  claim @genealogy.is_of(@rumour.ledger.tellings)
  claim is_ascending(@lighting_times)
  claim every now: Time {
    @lighting_times.count(time => time <= now) == count_lit(@heard, @rumour.ledger.tellings, now)
  }
  claim have_all_others_heard(@rumour.ledger, @rumour.race_begins)
  // The page plays every conversation to its end.
  claim every telling in @rumour.ledger.tellings { telling.ends <= @ends }
  // The winning chain leads from the first glimpse to the subject.
  claim @winning_chain.first() == @rumour.ledger.tellings[0]
    and @winning_chain.last() == @rumour.ledger.tellings[@rumour.arrival]
  claim every k in 1..@winning_chain.size {
    passes_on(@winning_chain[k - 1], @winning_chain[k], @rumour.ledger.network)
  }
  claim every telling in @winning_chain { @rumour.ledger.tellings.has(telling) }

// The same `attempt` always gives the same rumour.
pub fn Timeline.new(city: City, subject: Home, secret: Story, attempt: Int) -> Timeline {
  claim result.subject() == subject and result.secret() == secret
  claim result.rumour.ledger.network == city.network

  rumour = Rumour.across(city, subject, secret, attempt, [])
  quotes = highlights.of(rumour.ledger.tellings)
  indexed(rumour, attempt, [], quotes)
}

// Works the rumour out again with one more tuba, which changes nothing before it begins.
pub fn Timeline.with_tuba(self, tuba: Tuba, city: City) -> Timeline {
  claim result.subject() == @subject() and result.secret() == @secret()
  claim result.rumour.ledger.network == city.network
  claim result.attempt == @attempt and result.tubas_as_started == @tubas_as_started + [tuba]

  tubas = @tubas_as_started + [tuba]
  rumour = Rumour.across(city, @subject(), @secret(), @attempt, tubas)
  quoted = @highlights.filter(it => @tellings()[it.position].ends <= tuba.begins)
  quotes = highlights.of(rumour.ledger.tellings, quoted: quoted, now: tuba.begins)
  indexed(rumour, @attempt, tubas, quotes)
}

fn indexed(
  take rumour: Rumour,
  attempt: Int,
  take tubas: List<Tuba>,
  take quotes: List<Highlight>,
) -> Timeline {
  proved require have_all_others_heard(rumour.ledger, rumour.race_begins)
  proved require are_cut_short(rumour.tubas_as_put_away, tubas)
  claim identical(result.rumour, rumour)
    and result.attempt == attempt
    and result.tubas_as_started == tubas

  tellings = rumour.ledger.tellings
  heard = hearings.index(rumour.ledger)
  var first_heard = Map<Story, Time>()
  for position, telling in tellings {
    if position == 0 or telling.story != tellings[telling.source].story {
      first_heard[telling.story] =
        min(first_heard.get(telling.story) else telling.ends, telling.ends)
    }
  }

  traced = tellings[rumour.arrival].ends + scandal_length + pull_back_length + tracing_length
  Timeline {
    genealogy: Genealogy(rumour.ledger),
    winning_chain: rumour.ledger.chain_to(rumour.arrival),
    ends: max(rumour.ledger.last_word() + 3000, traced),
    highlights: quotes,
    lighting_times: hearings.lighting_times(heard, tellings),
    version_times: first_heard.values().sorted(),
    heard,
    attempt,
    tubas_as_started: tubas,
    rumour,
  }
}

pub fn Timeline.tellings(self) -> [Telling] { @rumour.ledger.tellings }
pub fn Timeline.subject(self) -> Home { @rumour.ledger.subject }
pub fn Timeline.secret(self) -> Story { @rumour.ledger.secret }

// The telling at which the subject hears the story.
pub fn Timeline.arrival(self) -> Telling { @tellings()[@rumour.arrival] }

pub fn Timeline.act_at(self, now: Time) -> Act {
  arrives = @arrival().ends
  if now >= arrives + scandal_length { return :reveal }
  if now >= arrives { return :scandal }
  if now >= arrives - doorstep_length { return :doorstep }
  if now >= @rumour.race_begins { return :race }
  if now >= glimpse_length { :spreading } else { :glimpse }
}

pub fn Timeline.tubas_out(self, now: Time) -> List<Tuba> {
  @rumour.tubas_as_put_away.filter(tuba => tuba.is_out(now))
}

// The position of the last telling that a home has heard, or none while its window is dark.
pub fn Timeline.latest_heard(self, home: Home, now: Time) -> Size? {
  require home < @heard.size
  claim (result is none)
    == every position in 0..@tellings().size { not @has_heard(home, position, now) }
  claim if result is some(latest) {
    @has_heard(home, latest, now) and every position in 0..@tellings().size {
      if @has_heard(home, position, now) { @tellings()[position].ends <= @tellings()[latest].ends }
    }
  }

  @heard[home].last_where(position => @tellings()[position].ends <= now)
}

// The branch that a window belongs to, or none while it's dark.
pub fn Timeline.branch_at(self, home: Home, now: Time) -> Size? {
  require home < @heard.size
  claim (result is none) == (@latest_heard(home, now) is none)
  claim if result is some(branch) {
    branch < @genealogy.branches.size and @birth_of(branch).ends <= now
  }

  @genealogy.branch_of[try @latest_heard(home, now)]
}

// The telling that gives a branch its words, its hue, its birthplace and its time of birth.
pub fn Timeline.birth_of(self, branch: Size) -> Telling {
  require branch < @genealogy.branches.size

  @tellings()[@genealogy.branches[branch].birth]
}

// Says that the telling at this position was told to this home, and is over.
pub spec fn Timeline.has_heard(self, home: Home, position: Size, now: Time) -> Bool {
  position < @tellings().size
    and @tellings()[position].listener == home
    and @tellings()[position].ends <= now
}

// The subject's window is never lit while another is dark, and never reads out a true detail.
pub proof fn the_subject_lights_last(timeline: Timeline, other: Home, now: Time) {
  require other < timeline.heard.size
  claim if timeline.latest_heard(timeline.subject(), now) is some(position) {
    timeline.latest_heard(other, now) is not none
      and timeline.tellings()[position].story.shared_with(timeline.secret()) == 0
  }

  if other != timeline.subject() { is_lit_by_the_race(timeline, other, now) }
}

// Nobody begins to tell the story while the page shows their tuba.
pub proof fn a_player_never_gossips(timeline: Timeline, position: Size) {
  require 0 < position < timeline.tellings().size
  claim every tuba in timeline.tubas_out(timeline.tellings()[position].begins) {
    tuba.player != timeline.tellings()[position].teller
  }
}

pub proof fn the_race_has_no_tubas(timeline: Timeline, now: Time) {
  claim if now >= timeline.rumour.race_begins { timeline.tubas_out(now).is_empty() }
}

// A lit window is in just one branch: the one whose wordings are those along its thread.
pub proof fn a_window_has_one_branch(timeline: Timeline, home: Home, now: Time, branch: Size) {
  require home < timeline.heard.size and branch < timeline.genealogy.branches.size
  claim if timeline.latest_heard(home, now) is some(position) {
    (timeline.branch_at(home, now) == branch)
      == (timeline.genealogy.wordings(branch, timeline.tellings())
        == genealogy.wordings_along(position, timeline.tellings()))
  }

  if timeline.latest_heard(home, now) is some(position) {
    genealogy.has_one_branch(position, branch, timeline.genealogy, timeline.tellings())
  }
}

pub proof fn every_window_is_lit_by_the_end(timeline: Timeline, home: Home) {
  require home < timeline.heard.size
  claim timeline.latest_heard(home, timeline.ends) is not none

  if home != timeline.subject() { is_lit_by_the_race(timeline, home, timeline.ends) }
}

proof fn is_lit_by_the_race(timeline: Timeline, home: Home, now: Time) {
  require home < timeline.heard.size and home != timeline.subject()
  claim if now >= timeline.rumour.race_begins { timeline.latest_heard(home, now) is not none }

  if timeline.tellings().find_where(it => it.listener == home and it.ends <= now)
      is some(position) {
    prove timeline.has_heard(home, position, now)
  }
}

pub fn Timeline.lit_count(self, now: Time) -> Size {
  claim result == count_lit(@heard, @tellings(), now)

  count_past(@lighting_times, now)
}

pub fn Timeline.version_count(self, now: Time) -> Size { count_past(@version_times, now) }

// How many tellings of the winning chain have been traced across the city.
pub fn Timeline.traced_count(self, now: Time) -> Size {
  elapsed = now - (@arrival().ends + scandal_length + pull_back_length)
  @winning_chain.size * elapsed.clamp(0, tracing_length) / tracing_length
}

// Each mishearing among the first `count` tellings of the winning chain, with the story as it was
// just before.
pub fn Timeline.turning_points(self, count: Size) -> List<(Story, Telling)> {
  var found = List<(Story, Telling)>()
  for k in 1..count {
    (before, telling) = (@winning_chain[k - 1].story, @winning_chain[k])
    if telling.story != before { found.push((before, telling)) }
  }

  found
}

// The race's most recent retellings, which make a tail behind each runner.
pub fn Timeline.race_tails(self, now: Time) -> List<Telling> {
  first = @tellings().partition_point(telling => telling.begins < @rumour.race_begins)
  @tellings()[first..@rumour.arrival].filter(telling => now - tail_length < telling.ends <= now)
}

pub fn Timeline.highlight_at(self, now: Time) -> Telling? {
  claim if result is some(telling) { @tellings().has(telling) and telling.ends <= now }

  highlight = try @highlights.first_where(it => @tellings()[it.position].ends <= now < it.until)
  @tellings()[highlight.position]
}
