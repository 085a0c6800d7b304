import browser
import site
import widgets/dialog
import ./bars
import ./choosing
import ./ending { Ending, FestivalEnding }
import ./frames
import ./game
import ./help { Help }
import ./keys
import ./morning { Morning }
import ./play
import ./presses
import ./rules/night { Night }
import ./rules/smoke { Smoke }
import ./rules/story
import ./saved
import ./sound
import ./stage

const config = site.Config { base: "./" }

// A click or a key only gives an errand. The walk and the touch take their time, in the wind.
claim never uses Night.walk except [Night.tick]
claim never uses Night.tend except [Night.tick]

// Nothing moves the flames on without the smoke, or the smoke without the flames.
claim never uses Night.tick except [play.tick]
claim never uses Smoke.tick except [play.tick]

// A saved festival is discarded for another only once the player has agreed to it.
claim before saved.discard() { dialog.confirm returned true }

view Page() {
  <main
    class="dark night"
    on.mount={presses.screen_out_early(element)}
    on.keydown={keys.press(event)}
    on.keyup={keys.release(event)}
  >
    match game.showing {
      :single_night | :festival_night(_) => <Play/>
      :night_ending => <Ending/>
      :morning(festival, _) => <Morning festival={festival}/>
      :festival_ending(festival) => <FestivalEnding festival={festival}/>
    }
    <dialog.ConfirmDialog/>
  </main>
}

view Play() {
  <bars.TopBar/>
  <div class="stage">
    <stage.Square/>
    if play.phase == :dusk { <Welcome/> }
  </div>
  <bars.BottomBar/>
  if play.is_paused { <Help/> }
}

view Welcome() {
  fn strike() {
    sound.wake()
    play.strike_match()
  }

  <section class="welcome">
    <hgroup>
      <h1>"From a Single Match"</h1>
      <p>"It's your last one. Every flame in the market tonight must descend from it."</p>
    </hgroup>
    <div class="choices">
      <div>
        <button class="primary" autofocus on.click={strike()}>"Strike the match"</button>
        <p>
          "Carry light to the stalls, shelter it from the wind, and keep one flame alive until dawn."
        </p>
      </div>
      <div class="festive">
        <div class="row">
          if saved.morning is not none {
            <button on.click={game.continue_festival()}>"Continue the festival"</button>
          }
          <button
            on.click={
              sound.wake()
              game.begin_festival(choosing.festival_number())
            }
          >
            "Begin the festival"
          </button>
        </div>
        <p>"Five nights on one match. {story.festival_terms}"</p>
      </div>
    </div>
  </section>
}
