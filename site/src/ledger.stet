// The record of every conversation in a rumour. Nothing else can light a window, and a ledger
// can't hold a conversation that breaks the rules, however the gossips behave.
import ./network { Home, Network }
import ./story { Detail, Slip, Story }

// Milliseconds since the secret was given.
pub type Time = Int where it >= 0

// The colour of a version's lamplight, in degrees round the colour wheel.
pub type Hue = Int where 0 <= it < 360

// The truth is the colour of an ordinary lamp.
pub const true_hue: Hue = 40

// False versions run from green, through blue and red, to the orange at 14. That stops well short
// of gold, since a bright lamp burns yellower than its hue. The limes make a sickly one.
const first_false_hue = 139
const false_hue_count = 236

// How long the neighbour takes to notice the secret.
const glimpse_time = 1500

// `source` is the position in the ledger of the telling at which the teller heard the story.
// `story` and `hue` are what the listener took away, and their window lights up when it `ends`.
pub data Telling {
  source: Size,
  teller: Home,
  listener: Home,
  story: Story,
  hue: Hue,
  begins: Time,
  ends: Time,
}

pub data Mishearing { detail: Detail, slip: Slip }

// `free_at` is when each home's last conversation ends.
pub type Ledger {
  pub readonly network: Network,
  pub readonly subject: Home,
  pub readonly secret: Story,
  pub readonly tellings: List<Telling>,
  free_at: List<Time>,
}
  // The first entry is no conversation, but a neighbour seeing the truth for themselves.
  claim @tellings.size > 0
    and @tellings[0].story == @secret
    and @tellings[0].teller == @subject
    and @network.are_tied(@subject, @tellings[0].listener)
  // Each of the others passes on an earlier one.
  claim every k in 1..@tellings.size {
    @tellings[k].source < k and passes_on(@tellings[@tellings[k].source], @tellings[k], @network)
  }
  // The subject never hears a single true detail.
  claim every telling in @tellings {
    if telling.listener == @subject {
      every detail: Detail { telling.story.word(detail) != @secret.word(detail) }
    }
  }
  // Gold is kept for the truth.
  claim every telling in @tellings { is_fitting(telling.hue, telling.story == @secret) }
  claim every telling in @tellings { telling.listener < @network.ties.size }
  // Nobody is in two conversations at once.
  claim every later in 0..@tellings.size {
    every earlier in 0..later {
      if have_a_home_in_common(@tellings[earlier], @tellings[later]) {
        @tellings[earlier].ends <= @tellings[later].begins
      }
    }
  }
  // A teller passes on the last version that they heard.
  claim every k in 1..@tellings.size {
    every between in @tellings[k].source + 1..k {
      @tellings[between].listener != @tellings[k].teller
    }
  }
  // Nobody is free before any of their conversations has ended.
  claim @free_at.size == @network.ties.size and every telling in @tellings {
    telling.teller < @free_at.size
      and telling.ends <= min(@free_at[telling.teller], @free_at[telling.listener])
  }

spec fn have_a_home_in_common(one: Telling, other: Telling) -> Bool {
  one.teller == other.teller
    or one.teller == other.listener
    or one.listener == other.teller
    or one.listener == other.listener
}

// How far apart two hues are, the short way round the colour wheel. This and the next are opaque,
// which keeps their sums out of the gossip's long proofs.
pub spec fn degrees_between(one: Hue, other: Hue) -> Int {
  opaque

  min((one - other).abs(), 360 - (one - other).abs())
}

// Says that the truth is gold, and that a false version is neither near gold nor a lime.
pub spec fn is_fitting(hue: Hue, is_true: Bool) -> Bool {
  opaque

  if is_true {
    hue == true_hue
  } else {
    degrees_between(hue, true_hue) >= 20 and hue is not 45..=138
  }
}

// Whoever heard the earlier telling gives the later one, afterward, to somebody that they know. At
// most one detail changes, and the colour changes just when one does, by enough to be seen.
pub spec fn passes_on(earlier: Telling, later: Telling, network: Network) -> Bool {
  later.teller == earlier.listener
    and network.are_tied(later.teller, later.listener)
    and earlier.ends <= later.begins <= later.ends
    and later.story.shared_with(earlier.story) >= 4
    and if later.story == earlier.story {
      later.hue == earlier.hue
    } else {
      degrees_between(later.hue, earlier.hue) >= 20
    }
}

pub fn Ledger.new(take network: Network, subject: Home, secret: Story, witness: Home) -> Ledger {
  proved require network.are_tied(subject, witness)

  glimpse = Telling {
    source: 0,
    teller: subject,
    listener: witness,
    story: secret,
    hue: true_hue,
    begins: 0,
    ends: glimpse_time,
  }

  free_at: List<Time> = List.filled(network.home_count(), glimpse_time)
  Ledger { network, subject, secret, tellings: [glimpse], free_at }
}

// Nobody will repeat a story to its subject's face while any of it is true.
pub fn Ledger.may_hear(self, listener: Home, story: Story) -> Bool {
  listener != @subject or story.shared_with(@secret) == 0
}

pub fn Ledger.is_unrecognisable(self, source: Size) -> Bool {
  source < @tellings.size and @tellings[source].story.shared_with(@secret) == 0
}

// When the last conversation ends.
pub fn Ledger.last_word(self) -> Time {
  claim every telling in @tellings { telling.ends <= result }
  claim any telling in @tellings { telling.ends == result }

  var latest: Time = @tellings[0].ends
  for telling in @tellings { latest = max(latest, telling.ends) }
  latest
}

// The first moment at which these two could begin a conversation.
pub fn Ledger.first_chance(self, teller: Home, listener: Home, not_before: Time) -> Time {
  require teller < @network.home_count() and listener < @network.home_count()

  max(not_before, max(@free_at[teller], @free_at[listener]))
}

// Has the listener of the telling at `source` pass it on, as soon as they and their own listener
// are free, and returns the new telling's position.
pub fn Ledger.retell(
  edit self,
  source: Size,
  listener: Home,
  not_before: Time,
  duration: u16,
  mishearing: Mishearing? = none,
) -> Size {
  require source < @tellings.size
  proved require @network.are_tied(@tellings[source].listener, listener)
  proved require @may_hear(listener, @tellings[source].story) and @is_current(source)
  claim if mishearing is some(wrong) and wrong.slip.abs() == 1 {
    degrees_between(@tellings[result].hue, @tellings[source].hue) <= 30
  }

  heard = @tellings[source]
  begins = @first_chance(heard.listener, listener, not_before)
  var telling = Telling {
    ..heard,
    source,
    teller: heard.listener,
    listener,
    begins,
    ends: after(begins, duration),
  }

  if mishearing is some(wrong) {
    telling.story = heard.story.misheard(wrong.detail, wrong.slip, @secret)
    telling.hue = shifted(heard.hue, wrong.slip)
  }

  (@free_at[telling.teller], @free_at[listener]) = (telling.ends, telling.ends)
  @tellings.push(telling)
  @tellings.size - 1
}

// The clock would take 290 million years to run out.
pub fn after(time: Time, duration: u16) -> Time {
  time.checked_add(duration) else panic("the clock has run out")
}

// Moves a hue along the false ones. A slight mishearing keeps a family resemblance, so it turns
// back at either end. A bad one starts a branch of a new colour, and may come round from the other
// end.
fn shifted(hue: Hue, slip: Slip) -> Hue {
  claim is_fitting(result, false)
  claim if is_fitting(hue, true) or is_fitting(hue, false) {
    degrees_between(result, hue) >= 20 and if slip.abs() == 1 { degrees_between(result, hue) <= 30 }
  }

  place = (hue - first_false_hue).floor_mod(360)
  turn = slip.clamp(-1, 1) * (19 + slip * slip * 7)
  turns_back = slip.abs() == 1 and not (0 <= place + turn < false_hue_count)
  moved = if turns_back { place - turn } else { place + turn }
  (first_false_hue + moved.floor_mod(false_hue_count)) % 360
}

// The retellings that led to the one at `last`, from the neighbour's first glimpse on.
pub fn Ledger.chain_to(self, last: Size) -> List<Telling> {
  require last < @tellings.size
  claim result.first() == @tellings[0] and result.last() == @tellings[last]
  claim every k in 1..result.size { passes_on(result[k - 1], result[k], @network) }
  claim every telling in result { @tellings.has(telling) }
  claim terminates
  claim never panics

  var chain: List<Telling> = [@tellings[last]], at = last
  while at > 0 {
    invariant at < @tellings.size
      and chain.first() == @tellings[at]
      and chain.last() == @tellings[last]

    at = @tellings[at].source
    chain.insert(0, @tellings[at])
  }

  chain
}

// Says that this is the same rumour as the earlier one, with at most some more tellings.
pub spec fn Ledger.continues(self, earlier: Ledger) -> Bool {
  identical(@network, earlier.network)
    and @subject == earlier.subject
    and @secret == earlier.secret
    and @tellings.size >= earlier.tellings.size
    and every k in 0..earlier.tellings.size { @tellings[k] == earlier.tellings[k] }
}

// Says that whoever heard the telling at `source` hasn't been told another since.
pub spec fn Ledger.is_current(self, source: Size) -> Bool {
  source < @tellings.size and every later in source + 1..@tellings.size {
    @tellings[later].listener != @tellings[source].listener
  }
}

pub spec fn Ledger.has_reached(self, home: Home) -> Bool {
  any k in 0..@tellings.size { @tellings[k].listener == home }
}

// Says that none of the tellings from this position on is to the subject.
pub spec fn Ledger.spares_subject_from(self, first: Size) -> Bool {
  every k in first..@tellings.size { @tellings[k].listener != @subject }
}

// Says that none of the tellings from this position on begins before this time.
pub spec fn Ledger.waits_from(self, first: Size, time: Time) -> Bool {
  every k in first..@tellings.size { @tellings[k].begins >= time }
}

// Says that the telling at `later` passes on the one at `source`, and not just back to its teller.
pub spec fn Ledger.is_passed_on(self, source: Size, later: Int) -> Bool {
  source < later < @tellings.size
    and @tellings[later].source == source
    and @tellings[later].teller == @tellings[source].listener
    and @tellings[later].listener != @tellings[source].teller
}
