// The form in which the viewer words the secret.
import icons { Icon }
import ./ledger { true_hue }
import ./playback
import ./story { Detail, Story, Word, ring_size }
import ./version { version_tone }
import ./viewpoint
import ./vocabulary { phrase }

var secret = Story {}

table label(detail: Detail) -> Str {
  :who    => "Who"
  :place  => "Where"
  :deed   => "Did what"
  :amount => "How many"
  :thing  => "Of what"
}

// The place is always the subject's own floor.
fn shuffle() {
  @secret = Story { who: any_word(), deed: any_word(), amount: any_word(), thing: any_word() }
}

fn any_word() -> Word { Random.below(ring_size) }

fn let_slip() {
  playback.whisper(@secret)
  viewpoint.follow_story()

  // The next tenant is offered a different one.
  shuffle()
}

view Choice(detail: Detail) {
  <select
    aria-label={label(detail)}
    style.color="hsl({true_hue} {version_tone})"
    value={@secret.word(detail)}
    on.change={@secret = @secret.with_word(detail, value)}
  >
    for word in 0..ring_size {
      <option value={word}>{phrase(@secret.with_word(detail, word), detail, 0)}</option>
    }
  </select>
}

pub view Composer() {
  <form class="composer" on.submit={let_slip()}>
    <p>
      "The" <Choice detail={:who}/> <span>{phrase(@secret, :place, playback.subject_floor)}</span>
      <Choice detail={:deed}/> <Choice detail={:amount}/> <Choice detail={:thing}/>
    </p>
    <footer>
      <button type="button" class="ghost" on.click={playback.forget()}>"Another window"</button>
      <button type="button" on.click={shuffle()}><Icon name={icons.dices}/>"Another secret"</button>
      <button class="primary" autofocus>"Let it slip"</button>
    </footer>
  </form>
}
