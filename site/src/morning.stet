// A festival's morning: how the night went, and what the next one will begin with.
import ./game
import ./recap { Figures, Recap }
import ./rules/candle { ticks_a_second }
import ./rules/chronicle { Chronicle }
import ./rules/festival { ChangeRefusal, Festival, Refusal, Ware, night_count }
import ./rules/night { clock }
import ./rules/story
import ./rules/weather { gentle_seconds, quarter }
import ./sound
import ./tree/layout { Tree }

pub view Morning(festival: Festival) {
  // A purchase doesn't change these, so it doesn't lay the tree out again.
  var chronicle = Chronicle(festival.nights)
  var drawing = Tree(@chronicle, festival.shape, :morning(festival.number))

  <Recap
    chronicle={@chronicle}
    drawing={@drawing}
    first_chosen={@chronicle.shrine_flame}
    file_name="festival-{festival.number}-night-{festival.nights.size}.png"
    heading="Morning"
    summary={story.of_festival(festival)}
  >
    <Figures
      totals={@chronicle.totals(festival.nights.size - 1)}
      coins_label="Earned"
      flames_label="Flames lit"
    />
    <Stock festival={festival}/>
    <ShrineCandle festival={festival}/>
    <Chandler festival={festival}/>
    <Outlook festival={festival}/>
  </Recap>
}

// It's rounded down, so that it never promises wax that isn't there.
fn in_seconds(wax: Size) -> Text {
  if 0 < wax < ticks_a_second { return "under 1 second" }
  (wax / ticks_a_second).with_noun("second", "seconds")
}

view Stock(festival: Festival) {
  live stock = festival.stock()

  <dl class="stock">
    <div><dt>"Purse"</dt><dd id="coins">{festival.purse}</dd></div>
    <div><dt>"Wax in the shrine"</dt><dd>{in_seconds(@stock.shrine_wax)}</dd></div>
    <div><dt>"Wax in your taper"</dt><dd>{in_seconds(@stock.taper_wax)}</dd></div>
    <div><dt>"Screens"</dt><dd>{@stock.screens}</dd></div>
    <div><dt>"Spare candles"</dt><dd>{@stock.spares.candles()}</dd></div>
    <div><dt>"Spare tapers"</dt><dd>{@stock.spares.tapers}</dd></div>
  </dl>
}

table why_no_change(refusal: ChangeRefusal) -> Str {
  :already_changed  => "You've already changed it this morning."
  :no_spare         => "You have no spare candle."
  :spares_too_short => "No spare has as much wax as the shrine's candle."
}

// A change can't be undone, so this says beforehand what it would do.
fn about_change(festival: Festival) -> Text {
  if festival.change_refusal() is some(refusal) { return why_no_change(refusal) }
  var changed = copy festival
  changed.change_candle()
  spare = if changed.in_basket(:candle) < festival.in_basket(:candle) {
    "a candle that you just bought"
  } else {
    "a spare with {in_seconds(changed.stock().shrine_wax)}"
  }

  "Uses {spare}. Can't be undone."
}

view ShrineCandle(festival: Festival) {
  live part_burned = festival.stock().spares.part_burned

  <section class="shrine-candle" aria-label="The shrine's candle" tabindex="-1">
    <button
      aria-describedby="about-change"
      disabled={festival.change_refusal() is not none}
      on.click={game.change_candle()}
    >
      "Change the shrine's candle"
    </button>
    <small id="about-change" aria-live="polite">{about_change(festival)}</small>
    if not @part_burned.is_empty() {
      <small id="part-burned">
        "Part burned, among your spares: {@part_burned.map(wax => in_seconds(wax)).join(", ")}."
      </small>
    }
  </section>
}

fn why_not(refusal: Refusal) -> Text {
  match refusal {
    :short_of(coins) => "You need {coins.with_noun("more coin", "more coins")}."
    :has_all_screens => "Six screens is the most."
  }
}

view Chandler(festival: Festival) {
  <section class="chandler" aria-label="The chandler" tabindex="-1">
    <h2>"The chandler"</h2>
    for ware in Ware.all {
      refusal = festival.refusal(ware)
      count = festival.in_basket(ware)
      <div class="ware">
        <div>
          "{ware.title}, {ware.price} coins"
          <small id="why-{ware.name}">{refusal.map(why_not) else ""}</small>
        </div>
        <button
          aria-label="Buy a {ware.name}"
          aria-describedby="why-{ware.name}"
          disabled={refusal is not none}
          on.click={game.buy(ware)}
        >
          "Buy"
        </button>
        <button
          aria-label="Take back a {ware.name}"
          disabled={count == 0}
          on.click={game.take_back(ware)}
        >
          "Take back"
        </button>
      </div>
    }
  </section>
}

view Outlook(festival: Festival) {
  live weather = festival.dusk().weather

  <div class="outlook">
    <p id="outlook">
      <strong>
        "Festival {festival.number}, night {festival.nights.size + 1} of {night_count}."
      </strong>
      " The wind begins in the {quarter(@weather.open_wind(0.0).heading)},"
      " with {@weather.added_speed} added to its speed."
      " The wind is gentle until {clock(gentle_seconds * ticks_a_second)}."
    </p>
    <button
      class="primary"
      on.click={
        sound.wake()
        game.open_market()
      }
    >
      "Open the market"
    </button>
  </div>
}
