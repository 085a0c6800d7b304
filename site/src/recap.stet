// What an ending and a morning share: a heading, a tree to explore and save, and its totals.
import icons { Icon }
import ./flame_list { FlameList }
import ./picture { Picture, save_picture }
import ./rules/chronicle { Chronicle, Totals }
import ./rules/story
import ./tree/layout { Tree }

// A tree to explore, with its children beside it. The heir is chosen first, unless another is
// named.
pub view Recap(
  chronicle: Chronicle,
  drawing: Tree,
  first_chosen: Int? = none,
  file_name: Str,
  heading: Str,
  summary: Str,
  best: Str? = none,
  children: view(),
) {
  live kin = chronicle.family()
  var chosen = first_chosen else (@kin.heir() else 0)
  live lineage = chronicle.lineage(@chosen)

  <div class="recap">
    <hgroup tabindex="-1" autofocus>
      <h1>{heading}</h1>
      <p>{summary}</p>
    </hgroup>
    <Picture drawing={drawing} lineage={@lineage} chosen={edit @chosen}/>
    <div id="story" role="status">
      <h2>"Generation {@kin.branches[@chosen].generation}"</h2>
      <p>{story.of_flame(chronicle, @chosen)}</p>
    </div>
    <div class="account">
      children()
      <p class="muted">"Point at any branch to trace it back to the match."</p>
      <div class="row">
        <button on.click={await save_picture(drawing, @lineage, file_name)}>
          <Icon name={icons.download}/>"Save the tree"
        </button>
        if best is some(words) { <small id="record" class="muted">{words}</small> }
      </div>
      <FlameList chronicle={chronicle} drawing={drawing} chosen={edit @chosen}/>
    </div>
  </div>
}

pub view Figures(totals: Totals, coins_label: Str = "Coins", flames_label: Str = "Flames") {
  <dl class="totals">
    <div><dt>{coins_label}</dt><dd>{totals.coins}</dd></div>
    <div><dt>{flames_label}</dt><dd>{totals.flames_lit}</dd></div>
    <div><dt>"Generations"</dt><dd>{totals.generations}</dd></div>
    <div><dt>"Stalls lost"</dt><dd>{totals.walkouts}</dd></div>
  </dl>
}
