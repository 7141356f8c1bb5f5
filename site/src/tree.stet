// The family tree, which takes the place of the narration's list while it's open.
import icons { Icon }
import page
import extra/tree_view
import extra/viewers/trees
import ./family { Listing }
import ./genealogy { truth }
import ./ledger { Telling }
import ./playback
import ./timeline { Timeline }
import ./version { Version, version_tone }
import ./viewpoint

// The focus goes back to the button if it was in the tree, and otherwise stays where it is.
pub fn close() {
  if page.exists(".family:focus-within") { Window.focus("tree-button") }
  playback.close_tree()
}

// It's one button either way, so it keeps the focus.
pub view TreeButton() {
  is_open = playback.chosen_branch is not none

  <button
    id="tree-button"
    class="small"
    data-double-click="acts-once"
    on.click={if is_open { close() } else { playback.choose_branch(truth) }}
  >
    <Icon name={if is_open { icons.x } else { icons.network }}/>
    if is_open { "Close" } else { "Family tree" }
  </button>
}

fn go_to(birth: Telling) {
  playback.pause_at(birth.ends)
  viewpoint.close_in_on(birth.listener)
}

pub view Tree(timeline: Frozen<Timeline>, chosen: Size) {
  live listing = family.listing(chosen, timeline.value, playback.now)

  <section class="family" aria-label="Family tree" tabindex="-1">
    if @listing is some(listed) {
      <header>
        <button class="small" on.click={go_to(timeline.birth_of(chosen))}>
          <Icon name={icons.diamond}/>
          "Go to its birth"
        </button>
        <small id="tree-legend">"Homes " <b>"now"</b> " / in its family"</small>
      </header>
      <Rows timeline={timeline} chosen={chosen} listed={listed}/>
    } else {
      <p>"Nobody has heard yet."</p>
    }
  </section>
}

fn branch_named(id: Str) -> Size {
  Size.of(id.to_int() else -1) else panic("a row's id is the number of its branch")
}

view Rows(timeline: Frozen<Timeline>, chosen: Size, listed: Listing) {
  // This changes far less often than the counts do.
  live branches = listed.line + listed.children
  live outline = trees.from_records(
    @branches,
    branch => trees.Item { id: "{branch}", label: "" },
    branch => if branch == truth { none } else { "{timeline.genealogy.branches[branch].parent}" },
  )
  live tree = tree_view.tree(
    @outline,
    selected: "{chosen}",
    open: listed.line.map(branch => "{branch}"),
    selects_branches: true,
    on.select: playback.choose_branch(branch_named(value)),
  )

  // The left arrow would fold a row's descendants away, and this tree always lists them.
  task keep_unfolded {
    restart on @tree.shown

    folded = @tree.shown.rows.first_where(position => @tree.row(position).is_open == false)
    if folded is some(position) { @tree.toggle(position) }
  }

  <tree_view.Rows tree={@tree} label="Branches" aria-describedby="tree-legend">
    view row(it) {
      branch = branch_named(it.id)
      birth = timeline.birth_of(branch)
      (homes, in_family) = (listed.census.homes[branch], listed.census.families[branch])

      // The key keeps a press on one branch's row from counting for another that takes its place.
      <tree_view.TreeRow
        key={branch}
        tree={@tree}
        row={it}
        class.child={listed.children.has(branch)}
        class.last={@branches.last() == branch}
        class.forgotten={homes == 0}
        style.color="hsl({birth.hue} {version_tone})"
        style.--share="{100 * in_family / listed.census.families[truth]}%"
      >
        <Version
          story={birth.story}
          before={timeline.tellings()[birth.source].story}
          hue={birth.hue}
        />
        <span class="counts"><b>{homes.with_commas()}</b> " / {in_family.with_commas()}"</span>
      </tree_view.TreeRow>
    }
  </tree_view.Rows>
}
