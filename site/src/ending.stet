// The end of a night or a festival: how it went, and the family tree of its flames.
import browser
import icons { Icon }
import extra/tree_view
import extra/viewers/trees
import extra/zoomable { Zoom, Zoomable }
import ./game
import ./paint/shapes
import ./paint/tree
import ./record
import ./rules/annal { Annal }
import ./rules/chronicle { Chronicle, Totals }
import ./rules/festival { Festival }
import ./rules/geometry { ease, point }
import ./rules/story
import ./tree/layout { Tree }
import ./tree/tracing

const growing_ms = 2500.0

// The picture has pixels to spare, for zooming in and for saving.
const picture_density = 2.5

pub view Ending() {
  live chronicle = Chronicle([Annal(game.night)])

  <Recap
    chronicle={@chronicle}
    drawing={Tree(@chronicle, game.night.shape, :night(game.number))}
    file_name="night-{game.number}.png"
    heading={if game.phase == :dawn { "Dawn" } else { "The square goes dark" }}
    summary={story.of_night(game.night)}
    best="Your best is {record.most_coins.with_noun("coin", "coins")}."
  >
    <Figures totals={@chronicle.totals(0)}/>
    <div class="row">
      <button class="primary" on.click={game.begin_another()}>"Another night"</button>
      <button on.click={game.begin(game.number)}>"Same wind again"</button>
    </div>
  </Recap>
}

pub view FestivalEnding(festival: Festival) {
  live chronicle = Chronicle(festival.nights)
  live totals = @chronicle.totals(0)
  live best = record.best_score.map(score => "Your best festival scored {score}.")

  <Recap
    chronicle={@chronicle}
    drawing={Tree(@chronicle, festival.shape, :festival(festival.number))}
    first_chosen={@chronicle.shrine_flame}
    file_name="festival-{festival.number}.png"
    heading={
      if festival.outcome() == :won { "The festival is won" } else { "The festival is lost" }
    }
    summary={story.of_festival(festival)}
    best={@best else "You have yet to win a festival."}
  >
    <Figures totals={Totals { ..@totals, coins: festival.purse }} coins_label="Score"/>
    <p id="takings" class="muted">
      "In festival {festival.number} the stalls paid {@totals.coins.with_noun("coin", "coins")},"
      " and you spent {(@totals.coins - festival.purse).with_commas()}."
    </p>
    <div class="row">
      <button class="primary" on.click={game.begin_festival(festival.number)}>
        "Replay this festival"
      </button>
      <button on.click={game.begin(game.number)}>"Back to the welcome"</button>
    </div>
  </Recap>
}

// A tree to explore, with its children beside it. The heir is chosen first, unless another is
// named.
pub view Recap(
  chronicle: Chronicle,
  drawing: Tree,
  first_chosen: Int? = none,
  file_name: Str,
  heading: Str,
  summary: Str,
  best: Str? = none,
  children: view(),
) {
  live kin = chronicle.family()
  var chosen = first_chosen else (@kin.heir() else 0)
  live lineage = chronicle.lineage(@chosen)

  <div class="ending">
    <hgroup tabindex="-1" autofocus>
      <h1>{heading}</h1>
      <p>{summary}</p>
    </hgroup>
    <Picture drawing={drawing} lineage={@lineage} chosen={edit @chosen}/>
    <div id="story" role="status">
      <h2>"Generation {@kin.branches[@chosen].generation}"</h2>
      <p>{story.of_flame(chronicle, @chosen)}</p>
    </div>
    <div class="account">
      children()
      <p class="muted">"Point at any branch to trace it back to the match."</p>
      <div class="row">
        <button on.click={await save_picture(drawing, @lineage, file_name)}>
          <Icon name={icons.download}/>"Save the tree"
        </button>
        if best is some(words) { <small id="record" class="muted">{words}</small> }
      </div>
      <FlameList chronicle={chronicle} drawing={drawing} chosen={edit @chosen}/>
    </div>
  </div>
}

// The tree on the page may still be growing, so this paints its own. Another night may begin while
// the picture is being encoded, so it takes its name first.
fn save_picture(drawing: Tree, lineage: [Int], take name: Text) {
  pen = shapes.new_layer(drawing.extent, picture_density)
  tree.draw(pen, drawing, lineage, 1.0)
  picture = await pen.canvas.blob("image/png") else panic("the tree has pixels")
  Files.download(File([picture], name))
}

// A tree_view scrolls the page to its selection, which would pull the picture from under a finger.
// So it's given none, and the chosen flame's row is opened and marked here.
view FlameList(chronicle: Chronicle, drawing: Tree, edit chosen: Int) {
  live outline = outline_of(chronicle, drawing.flames())
  var open = List<Text>()

  // Whether a flame has been chosen since the list was last used.
  var is_behind = true
  live list = tree_view.tree(
    @outline,
    open: @open,
    selects_branches: true,
    on.open: @open = value,
    on.select: @chosen = value.to_int() else panic("an item's id is its flame's number"),
  )

  task follow_choice {
    restart on @chosen

    @is_behind = true
    already_open = Set.of(@open)
    for ancestor in chronicle.lineage(@chosen)[1..] {
      if not already_open.has("{ancestor}") { @open.push("{ancestor}") }
    }
  }

  fn catch_up() {
    if not @is_behind { return }
    @is_behind = false
    @list.go_to(trees.find(@outline, "{@chosen}") else panic("the chosen flame is listed"))
  }

  // The keys go on from the chosen flame, so this hears them before the list does. Ctrl or Command
  // may be held to zoom the picture.
  fn hear_keys(rows: Element) {
    rows.on_keydown(key => if not (key.ctrl_key or key.meta_key) { catch_up() }, capture: true)
  }

  <details>
    <summary>"Every flame, as a list"</summary>
    <tree_view.Rows
      tree={@list}
      label="Flames"
      class.names-nights={chronicle.chapters.size > 1}
      on.mount={hear_keys(element)}
      on.keyup.tab={catch_up()}
      on.click={@is_behind = false}
    >
      view row(it) {
        row = tree_view.Row { ..it, is_selected: it.id == "{@chosen}" }
        <tree_view.TreeRow tree={@list} row={row}><tree_view.Label row={row}/></tree_view.TreeRow>
      }
    </tree_view.Rows>
  </details>
}

// It's built from flat records, since nested items are cut off at 200 generations.
fn outline_of(chronicle: Chronicle, shown: [Int]) -> trees.Tree {
  trees.from_records(
    shown,
    id => trees.Item {
      id: "{id}",
      label: chronicle.owner_of_flame(id).title(),
      detail: story.moment(chronicle, chronicle.flames[id].born),
    },
    id => chronicle.flames[id].parent.map(parent => "{parent}"),
  )
}

pub view Figures(totals: Totals, coins_label: Str = "Coins", flames_label: Str = "Flames") {
  <dl class="totals">
    <div><dt>{coins_label}</dt><dd>{totals.coins}</dd></div>
    <div><dt>{flames_label}</dt><dd>{totals.flames_lit}</dd></div>
    <div><dt>"Generations"</dt><dd>{totals.generations}</dd></div>
    <div><dt>"Stalls lost"</dt><dd>{totals.walkouts}</dd></div>
  </dl>
}

view Picture(drawing: Tree, lineage: [Int], edit chosen: Int) {
  live night_count = drawing.night_count()
  var zoom = Zoom()

  // A festival that's seen whole needs far fewer pixels, and the browser would shrink more crudely.
  live nearness = [1.0, 2.0, 4.0].first_where(step => @zoom.scale <= step) else F64.infinity()
  live density = picture_density * min(1.0, @nearness / F64(@night_count))
  var growth = if Window.matches_media("(prefers-reduced-motion: reduce)") { 1.0 } else { 0.0 }

  task grow {
    start = await Window.next_frame()
    while @growth < 1.0 {
      now = await Window.next_frame()
      @growth = ease(0.0, growing_ms, now - start)
    }
  }

  task paint {
    restart on @chosen, @growth, @density

    await next_draw()
    pen = document.element("canvas#tree").get_context("2d") else return
    shapes.fit(pen, drawing.extent, @density)
    tree.draw(pen, drawing, lineage, @growth)
  }

  fn choose(event: PointerEvent) {
    place = point(event.x, event.y) * (drawing.extent.x / event.width)
    @chosen = tracing.flame_at(drawing, place) else return
  }

  // Several nights share a single night's frame, so they zoom that many times as far.
  <Zoomable
    class="picture picture-{drawing.shape.name}"
    class.several-nights={@night_count > 1}
    label="The family tree"
    zoom={edit @zoom}
    fills={@night_count > 1}
    most={4.0 * F64(@night_count)}
  >
    <canvas
      id="tree"
      role="img"
      aria-label="Every flame of the {if @night_count > 1 { "festival" } else { "night" }}, branching from the match"
      on.pointermove={choose(event)}
      on.pointerdown={choose(event)}
    ></canvas>
  </Zoomable>
}
