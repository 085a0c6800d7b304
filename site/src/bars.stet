// The bars above and below the square.
import icons { Icon }
import ./game
import ./play
import ./rules/advice
import ./rules/festival { night_count }
import ./rules/night { clock, dawn }
import ./rules/weather { quarter }
import ./sound

pub view TopBar() {
  <header class="bar" class.waiting={play.phase == :dusk}>
    if game.showing is :festival_night(festival) {
      <p id="festival">
        <span>"Festival {festival.number}"</span>
        <strong>"Night {festival.nights.size + 1} of {night_count}"</strong>
      </p>
    }
    <dl class="figures">
      <div>
        <dt>"Dawn is at six"</dt>
        <dd id="clock">
          {clock(play.night.fire.now)}
          <progress aria-label="The night so far" max={dawn} value={play.night.fire.now}></progress>
        </dd>
      </div>
      <div>
        <dt>"Stalls lit"</dt>
        <dd id="lit">"{play.night.lit_trades().size} of {play.night.market.stalls.size}"</dd>
      </div>
      <div><dt>"Coins"</dt><dd id="coins">{game.coins}</dd></div>
      <Vane/>
      <div><dt>"Spare tapers"</dt><dd id="tapers">{play.night.lamplighter.spares.tapers}</dd></div>
      <div>
        <dt>"Spare candles"</dt><dd id="candles">{play.night.lamplighter.spares.candles()}</dd>
      </div>
    </dl>
  </header>
}

view Vane() {
  live present = quarter(play.night.wind.heading)
  live forecast = play.night.weather.forecast(play.night.seconds())

  <div class="vane" class.turning={@forecast is not none}>
    // Late in a veer, the wind is already in the quarter that was forecast.
    if @forecast is some(next) and quarter(next) != @present {
      <dt id="wind"><Arrow/>"Now {@present},"</dt>
      <dd id="forecast">"soon {quarter(next)}"</dd>
    } else {
      <dt>"Wind from the"</dt>
      <dd id="wind"><Arrow/>{@present}</dd>
    }
  </div>
}

// It points the way that the wind is blowing now.
view Arrow() {
  live heading = play.night.wind.heading

  <span style.rotate="{@heading.y.atan2(@heading.x).to_degrees().round()}deg">
    <Icon name={icons.move_right}/>
  </span>
}

pub view BottomBar() {
  live counsel = advice.advise(play.night, is_festival: game.showing is :festival_night(_))

  <footer class="bar" class.waiting={play.phase != :burning}>
    <p id="advice" role="status" class.urgent={@counsel is :dark_shrine | :shelter | :last_flame}>
      {@counsel.words}
    </p>
    <button disabled={not play.night.can_pinch()} on.click={play.pinch_taper()}>
      "Pinch taper"
    </button>
    <button on.click={play.pause()}><Icon name={icons.pause}/>"Pause and help"</button>
    <button class="icon" aria-label="Sound" aria-pressed={sound.is_on} on.click={sound.toggle()}>
      <Icon name={if sound.is_on { icons.volume_2 } else { icons.volume_x }}/>
    </button>
  </footer>
}
