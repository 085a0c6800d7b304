// The end of a night: how it went, and the family tree of its flames.
import browser
import icons { Icon }
import extra/tree_view
import extra/zoomable { Zoomable }
import ./game
import ./paint/shapes
import ./paint/tree { Tree }
import ./record
import ./rules/annal { Annal }
import ./rules/chronicle { Chronicle, Totals }
import ./rules/geometry { ease, point }
import ./rules/story

const growing_ms = 2500.0

// The picture has pixels to spare, for zooming in and for saving.
const picture_density = 2.5

pub view Ending() {
  live chronicle = Chronicle([Annal(game.night)])
  live kin = @chronicle.family()
  live drawing = Tree(@chronicle, game.night.shape, "From a Single Match, night {game.number}")
  var chosen = @kin.heir() else 0

  <div class="ending">
    <hgroup tabindex="-1" autofocus>
      <h1>
        if game.phase == :dawn { "Dawn" } else { "The square goes dark" }
      </h1>
      <p>{story.of_night(game.night)}</p>
    </hgroup>
    <Picture drawing={@drawing} lineage={@chronicle.lineage(@chosen)} chosen={edit @chosen}/>
    <div class="account">
      <Figures totals={@chronicle.totals(0)}/>
      <div class="row">
        <button class="primary" on.click={game.begin_another()}>"Another night"</button>
        <button on.click={game.begin(game.number)}>"Same wind again"</button>
      </div>
      <div id="story" role="status">
        <h2>"Generation {@kin.branches[@chosen].generation}"</h2>
        <p>{story.of_flame(@chronicle, @chosen)}</p>
      </div>
      <p class="muted">"Point at any branch to trace it back to the match."</p>
      <div class="row">
        <button on.click={await save_picture(@drawing, @chronicle.lineage(@chosen))}>
          <Icon name={icons.download}/>"Save the tree"
        </button>
        <small id="record" class="muted">
          "Your best is {record.most_coins.with_noun("coin", "coins")}."
        </small>
      </div>
      <details>
        <summary>"Every flame, as a list"</summary>
        <tree_view.Tree
          items={descendants(@chronicle, none)}
          label="Flames"
          selected="{@chosen}"
          selects_branches={true}
          on.select={@chosen = value.to_int() else panic("an item's id is its flame's number")}
        />
      </details>
    </div>
  </div>
}

// The tree on the page may still be growing, so this paints its own.
fn save_picture(drawing: Tree, lineage: [Int]) {
  pen = shapes.new_layer(drawing.extent, picture_density)
  drawing.draw(pen, lineage, 1.0)

  // Another night may begin while the picture is being encoded.
  name = "night-{game.number}.png"
  picture = await pen.canvas.blob("image/png") else panic("the tree has pixels")
  Files.download(File([picture], name))
}

fn descendants(chronicle: Chronicle, parent: Int?) -> List<tree_view.Item> {
  var items = List<tree_view.Item>()
  for id, flame in chronicle.flames {
    if flame.parent != parent { continue }
    label = chronicle.owner_of_flame(id).title()
    items.push(tree_view.Item {
      id: "{id}",
      label,
      detail: story.moment(chronicle, flame.born),
      children: descendants(chronicle, id),
    })
  }

  items
}

view Figures(totals: Totals) {
  <dl class="totals">
    <div><dt>"Coins"</dt><dd>{totals.coins}</dd></div>
    <div><dt>"Flames"</dt><dd>{totals.flames_lit}</dd></div>
    <div><dt>"Generations"</dt><dd>{totals.generations}</dd></div>
    <div><dt>"Stalls lost"</dt><dd>{totals.walkouts}</dd></div>
  </dl>
}

view Picture(drawing: Tree, lineage: [Int], edit chosen: Int) {
  var growth = if Window.matches_media("(prefers-reduced-motion: reduce)") { 1.0 } else { 0.0 }

  task grow {
    start = await Window.next_frame()
    while @growth < 1.0 {
      now = await Window.next_frame()
      @growth = ease(0.0, growing_ms, now - start)
    }
  }

  task paint {
    restart on @chosen, @growth

    await next_draw()
    pen = document.element("canvas#tree").get_context("2d") else return
    shapes.fit(pen, drawing.extent, picture_density)
    drawing.draw(pen, lineage, @growth)
  }

  fn choose(event: PointerEvent) {
    place = point(event.x, event.y) * (drawing.extent.x / event.width)
    @chosen = drawing.flame_at(place) else return
  }

  <Zoomable class="picture picture-{game.night.shape.name}" label="The family tree" most={4.0}>
    <canvas
      id="tree"
      role="img"
      aria-label="Every flame of the night, branching from the match"
      on.pointermove={choose(event)}
      on.pointerdown={choose(event)}
    ></canvas>
  </Zoomable>
}
