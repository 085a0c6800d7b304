// The bars above and below the square.
import icons { Icon }
import ./game
import ./rules/advice
import ./rules/festival { night_count }
import ./rules/night { clock, dawn }
import ./rules/weather { quarter }
import ./sound

pub view TopBar() {
  <header class="bar" class.waiting={game.phase == :dusk}>
    if game.festival is some(festival) {
      <p id="festival">
        <span>"Festival {festival.number}"</span>
        <strong>"Night {festival.nights.size + 1} of {night_count}"</strong>
      </p>
    }
    <dl class="figures">
      <div>
        <dt>"Dawn is at six"</dt>
        <dd id="clock">
          {clock(game.night.fire.now)}
          <progress aria-label="The night so far" max={dawn} value={game.night.fire.now}></progress>
        </dd>
      </div>
      <div>
        <dt>"Stalls lit"</dt>
        <dd id="lit">"{game.night.lit_trades().size} of {game.night.market.stalls.size}"</dd>
      </div>
      <div><dt>"Coins"</dt><dd id="coins">{game.coins}</dd></div>
      <Vane/>
      <div><dt>"Spare tapers"</dt><dd id="tapers">{game.night.lamplighter.spares.tapers}</dd></div>
      <div>
        <dt>"Spare candles"</dt><dd id="candles">{game.night.lamplighter.spares.candles()}</dd>
      </div>
    </dl>
  </header>
}

view Vane() {
  live present = quarter(game.night.wind.heading)
  live forecast = game.night.weather.forecast(game.night.seconds())

  <div class="vane" class.turning={@forecast is not none}>
    // Late in a veer, the wind is already in the quarter that was forecast.
    if @forecast is some(next) and quarter(next) != @present {
      <dt id="wind"><Arrow/>"Now {@present},"</dt>
      <dd id="forecast">"soon {quarter(next)}"</dd>
    } else {
      <dt>"Wind from the"</dt>
      <dd id="wind"><Arrow/>{@present}</dd>
    }
  </div>
}

// It points the way that the wind is blowing now.
view Arrow() {
  live heading = game.night.wind.heading

  <span style.rotate="{@heading.y.atan2(@heading.x).to_degrees().round()}deg">
    <Icon name={icons.move_right}/>
  </span>
}

pub view BottomBar() {
  live counsel = advice.advise(game.night, is_festival: game.festival is not none)

  <footer class="bar" class.waiting={game.phase != :burning}>
    <p id="advice" role="status" class.urgent={@counsel is :dark_shrine | :shelter | :last_flame}>
      {@counsel.words}
    </p>
    <button disabled={not game.night.can_pinch()} on.click={game.pinch_taper()}>
      "Pinch taper"
    </button>
    <button on.click={game.pause()}><Icon name={icons.pause}/>"Pause and help"</button>
    <button class="icon" aria-label="Sound" aria-pressed={sound.is_on} on.click={sound.toggle()}>
      <Icon name={if sound.is_on { icons.volume_2 } else { icons.volume_x }}/>
    </button>
  </footer>
}
