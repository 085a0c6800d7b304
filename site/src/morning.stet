// A festival's morning: how the night went, and what the next one will begin with.
import ./ending { Figures, Recap }
import ./game
import ./rules/chronicle { Chronicle }
import ./rules/festival { Festival }
import ./rules/story
import ./sound

pub view Morning(festival: Festival) {
  // A purchase doesn't change these, so it doesn't lay the tree out again.
  var chronicle = Chronicle(festival.nights)
  var drawing = ending.festival_tree(festival, @chronicle, festival.nights.size - 1)

  <Recap
    chronicle={@chronicle}
    drawing={@drawing}
    first_chosen={@chronicle.shrine_flame}
    file_name="festival-{festival.number}-night-{festival.nights.size}.png"
    heading="Morning"
    summary={story.of_festival(festival)}
  >
    <Figures
      totals={@chronicle.totals(festival.nights.size - 1)}
      coins_label="Earned"
      flames_label="Flames lit"
    />
    <button
      class="primary"
      on.click={
        sound.wake()
        game.open_market()
      }
    >
      "Open the market"
    </button>
  </Recap>
}
