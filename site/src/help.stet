// The pause dialog, which also explains the game.
import widgets/dialog
import widgets/shortcuts
import ./keys
import ./play
import ./rules/story

pub view Help() {
  <dialog.Dialog
    class="help"
    aria-label="How to play"
    on.close={play.resume()}
    on.keydown={if keys.deed_of(event) == :pause { play.resume() }}
  >
    <h2>"The wind holds its breath"</h2>
    <ul>
      <li>
        <strong>"Click a lantern"</strong>
        " to walk there and tend it. You pass the flame to it or take a light from it, trim its wick,"
        " and swap a stub for a spare candle."
      </li>
      <li>
        <strong>"Drag a screen"</strong>
        " upwind of a flame. It turns to face the wind while you hold it."
      </li>
      <li>
        <strong>"Read the smoke."</strong>
        " It hangs where the air is calm. Bright threads mean danger even to a trimmed lantern, and"
        " a taper or a long wick gutters sooner."
      </li>
      <li>
        <strong>"Mind the wax."</strong>
        " A long wick burns twice as fast and blows out sooner. Pinch out an idle taper to save it."
      </li>
      <li><strong>"Lit stalls pay you."</strong>" Those left in the dark pack up and go."</li>
    </ul>
    <h3>"The festival"</h3>
    <ul id="festival-help">
      <li>
        <strong>"Five nights on one match,"</strong>
        " each windier than the last. Only the shrine's flame is kept through the day."
        " {story.festival_terms}"
      </li>
      <li>
        <strong>"Each morning,"</strong>
        " spend your coins on tapers, candles and screens, since nothing is restocked free. Your"
        " score is what's left in the purse."
      </li>
      <li>
        <strong>"Change the shrine's candle"</strong>
        " once each morning, at no charge and with no undoing. It gets your fullest spare, trimmed,"
        " and one that you've just bought only if no other has as much wax as the shrine's. The old"
        " candle joins your spares with the wax that it has left, unless it's a stub."
      </li>
      <li>
        <strong>"The wind is gentle until 10:20 pm"</strong>
        " on nights 2 to 5. Shelter the shrine then, since it's at full speed by 10:30."
      </li>
      <li>
        <strong>"Each morning is saved,"</strong>
        " and you can continue from the welcome. An unfinished night is dropped."
      </li>
    </ul>
    <p class="muted">"By keyboard, walk with the arrows or W, A, S and D."</p>
    <shortcuts.Sheet commands={keys.commands}/>
    <footer>
      <button class="primary" autofocus on.click={play.resume()}>"Back to the square"</button>
    </footer>
  </dialog.Dialog>
}
