// What the page says about the rumour as it goes.
import browser
import ./ledger { true_hue }
import ./measures
import ./playback
import ./timeline { Act, Timeline }
import ./tree { Tree, TreeButton }
import ./version { Version }
import ./viewpoint
import ./vocabulary { phrase }

fn caption(act: Act, who: Str) -> Text {
  match act {
    :glimpse => "Next door has noticed."
    :spreading => "Word gets about. Nobody will say it to the {who}’s face."
    :race => "Only one window is still dark. Somebody really ought to tell the {who}."
    :doorstep => "Here comes someone now."
    :scandal => "The {who} is scandalised, and simply has to tell the neighbours."
    :reveal => "And this is how it got there."
  }
}

pub view Narration() {
  panel = viewpoint.shares.panel

  <header
    class="narration"
    class.on-right={viewpoint.are_words_on_right}
    class.docked={viewpoint.is_screen_shared}
    style.--panel-width="{panel.width()}px"
    style.--panel-height="{panel.height()}px"
    on.mount={measures.watch(element)}
  >
    <h1 class.small={playback.subject is not none}>
      "Have You Heard " <span>"About Upstairs"</span>
    </h1>
    if playback.timeline is some(timeline) and playback.act is some(act) {
      <TreeButton/>
      <p role="status">{caption(act, phrase(timeline.secret(), :who, 0))}</p>
      if playback.chosen_branch is some(branch) {
        <Tree timeline={timeline} chosen={branch}/>
      } else {
        <Lineage timeline={timeline}/>
      }
    } else if playback.subject is not none {
      <p role="status">"Who lives here, and what are they keeping quiet?"</p>
    } else {
      if playback.is_city_a_stand_in {
        <p role="status">"There’s no such city, so here is city 1."</p>
      }
      <p role="status">"Choose a window, and give its tenant a small secret."</p>
    }
  </header>
}

// The truth, and what has come of it. Only the mishearings scroll.
view Lineage(timeline: Frozen<Timeline>) {
  secret = timeline.secret()

  <div class="lineage">
    <dl>
      <dt>"Truth"</dt>
      <dd><Version story={secret} before={secret} hue={true_hue}/></dd>
      if playback.act == :scandal {
        heard = timeline.arrival()
        <dt>"Heard"</dt>
        <dd><Version story={heard.story} before={heard.story} hue={heard.hue}/></dd>
      }
    </dl>
    if not playback.turning_points.is_empty() {
      <dl class="mishearings" follow={playback.turning_points.size}>
        for k, (before, telling) in playback.turning_points key k {
          <dt>"{k + 1}"</dt>
          <dd><Version story={telling.story} before={before} hue={telling.hue}/></dd>
        }
      </dl>
    }
  </div>
}
