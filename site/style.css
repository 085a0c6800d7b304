@import "stet/look";

@palette { color: #f2a33c; gray: cool }

:root {
  --font-sans: "Iowan Old Style", "Palatino Linotype", Palatino, Georgia, serif;
  --font-heading: var(--font-sans);
  --font-size: 1.0625rem;
  --sky: #0b0d1c;
  --paper: #f6e8cd;
  --ember: #ffc46b;
  --ash: #a9aac4;
}

body, main { background: var(--sky); color: var(--paper) }

/* The small gray labels. */
.figures dt, #festival span, .totals dt, .stock dt, .shrine-candle small, .ware small { font-size: 0.85rem; color: var(--ash) }

button.primary { background: var(--ember); color: #2a1503 }

.night { display: flex; flex-direction: column; height: 100dvh; overflow-y: auto; scrollbar-color: #34395f transparent }

/* The square is as large as fits, in its own proportions. */
.stage { flex: 1; position: relative; display: grid; place-content: center; container-type: size }

#square { border-radius: 14px; touch-action: none; user-select: none; outline: none }
.square-wide { width: min(100cqw, 100cqh * 5 / 3); aspect-ratio: 5 / 3 }
.square-tall { width: min(100cqw, 100cqh * 3 / 5); aspect-ratio: 3 / 5 }
.over-lantern { cursor: pointer }
.over-screen { cursor: grab }

/* The shrine shows through the gap between the welcome's two rows. */
.welcome {
  position: absolute;
  inset: 0;
  display: grid;
  grid-template-rows: 1fr 1fr;
  gap: 25cqh;
  padding-inline: 1.5rem;
  text-align: center;
  text-shadow: 0 1px 12px #000;
}
.welcome hgroup { align-self: end }
.welcome h1 {
  font-size: clamp(2rem, 10cqmin, 4.5rem);
  font-weight: 400;
  color: var(--ember);
  text-shadow: 0 0 40px #ff8a2a80;
}
.welcome p { max-width: 26em; margin: 0.8rem auto 0; font-size: 1.15em; color: var(--paper); text-wrap: balance }
.welcome button { padding: 0.7em 1.6em; font-size: 1.15em; box-shadow: 0 0 40px #ff8a2a55; text-shadow: none }
.choices { display: flex; flex-wrap: wrap; justify-content: center; align-content: start; gap: 1rem 2rem }
.choices > div { flex: 0 1 27rem }
.festive .row { justify-content: center }
.festive .row button { border-color: var(--ember); padding-inline: 0.8em; box-shadow: none }

/* On a phone there's less room for the two choices. */
@media (max-width: 40rem), (max-height: 30rem) {
  .welcome { gap: 16cqh; padding-inline: 1rem }
  .choices { gap: 0.8rem 1rem }
  .choices > div { flex-basis: 22rem }
  .choices p { margin-top: 0.5rem; font-size: 1rem; line-height: 1.25 }
  .festive .row button { padding: 0.55em 0.6em; font-size: 1rem }
}
@media (max-height: 30rem) {
  .welcome { gap: 6cqh }
  .choices { flex-wrap: nowrap }
}

/* In the tall square the words lie over the screens, which have to be dimmed. */
@media (orientation: portrait) {
  .welcome { background: linear-gradient(#0b0d1c00, #0b0d1ce0 22% 38%, #0b0d1c00 50%, #0b0d1ce0 62% 80%, #0b0d1c00) }
}

.help, dialog.confirm { background: #151830; color: var(--paper) }
.help { width: 38rem }
.help h2 { font-size: 1.6rem; font-weight: 400 }
.help :is(h2, strong) { color: var(--ember) }
.help ul { display: grid; gap: 0.5rem; padding: 0; list-style: none }
.help h3 { font-size: 1.3rem; font-weight: 400; color: var(--ember) }

/* The help is longer than a screen, and its button stays in view while it scrolls. */
.help { padding-bottom: 0 }
.help footer { position: sticky; bottom: 0; padding-block: 0.75rem; background: inherit }

.bar {
  display: flex;
  align-items: center;
  gap: 0.5rem;
  width: min(100%, 72rem);
  margin-inline: auto;
  padding: 0.45rem 1rem;
  transition: opacity 0.8s;
}
.bar.waiting { opacity: 0; visibility: hidden }
button:not(.primary) { background: #191c38; border-color: #34395f; color: var(--paper) }

.figures { flex: 1; display: grid; grid-template-columns: 2.4fr 1fr 1fr 1.6fr 1fr auto; gap: 0 1rem; margin: 0 }
.figures dt { line-height: 1.2; white-space: nowrap }
.figures dd {
  display: flex;
  align-items: center;
  gap: 0.5rem;
  margin: 0;
  font-size: 1.35rem;
  line-height: 1.25;
  font-variant-numeric: lining-nums tabular-nums;
  white-space: nowrap;
}
.figures progress { width: 55%; margin-inline: auto 1.5rem }
.vane dt { display: flex; align-items: center; gap: 0.25rem }
.vane span { display: grid }
.vane.turning > * { color: var(--ember) }
#festival { display: grid; margin: 0 1rem 0 0; white-space: nowrap }
#festival span { line-height: 1.2 }
#festival strong { font-size: 1.35rem; font-weight: 400; line-height: 1.25; color: var(--ember) }
#coins { color: var(--ember) }

#advice { flex: 1; margin: 0; font-size: 1.15rem; font-style: italic; line-height: 1.15 }
#advice.urgent { color: #ff9b82 }

@media (max-width: 56rem), (max-height: 30rem) {
  .bar { padding-block: 0.25rem }
  .figures dd, #festival strong, #advice { font-size: 1rem }
  .figures progress { display: none }
}

@media (max-width: 40rem) {
  .bar { flex-wrap: wrap; justify-content: center }
  .figures { grid-template-columns: 1.3fr 1fr 1fr }
  #festival { display: flex; flex-basis: 100%; align-items: baseline; justify-content: center; gap: 0.6rem; margin: 0 }
  .help ul { line-height: 1.35 }
  #advice { flex-basis: 100%; height: 2.3em; align-content: center; text-align: center }
}

/* An ending or a morning. Its first column has room for a wide tree as tall as the window allows. */
.recap {
  display: grid;
  grid-template: "picture title" auto "picture story" auto "picture account" 1fr / minmax(0, calc(115dvh - 2.3rem)) 21rem;
  justify-content: center;
  gap: 0.75rem 1.75rem;
  padding: 1rem;
  animation: appear 1s;
}
@keyframes appear { from { opacity: 0 } }

.recap hgroup { grid-area: title; outline: none }
.recap h1 { font-size: 2.3rem; font-weight: 400; color: var(--ember) }
.recap hgroup p { color: var(--paper) }

.picture { grid-area: picture; place-self: start center; width: 100%; border-radius: 14px }
@media (orientation: landscape) { .picture-tall { max-width: 72dvh } }
#tree { display: block; width: 100% }

/* Several nights are fitted into a single night's frame. */
.picture.several-nights { height: auto; aspect-ratio: var(--night-proportions) }

.account { grid-area: account; display: grid; align-content: start; gap: 1.25rem; margin: -4px; padding: 4px }
.account p { margin: 0 }

.account [role="tree"] { overflow-x: auto }

/* A family can be thirty generations deep, so each is indented only a little. */
.account [role="treeitem"] { padding-inline-start: min(var(--depth) * 5px, 9rem) }
.account .names-nights [role="treeitem"] { padding-inline-start: min(var(--depth) * 2px, 3.5rem) }
.account [role="treeitem"] > *, .account [role="treeitem"]::before { --depth: 0 }

.totals { display: flex; justify-content: space-between; margin: 0 }
.totals dd { margin: 0; font-size: 2rem; line-height: 1.1 }

.stock { display: grid; grid-template-columns: repeat(3, auto); justify-content: space-between; gap: 0.4rem 0.75rem; margin: 0 }
.stock dt { line-height: 1.2 }
.stock dd { margin: 0; font-size: 1.15rem; line-height: 1.25 }

/* A morning has more to fit, down to the button that opens the market. */
.account:has(.chandler) { gap: 0.6rem }

.shrine-candle { display: grid; gap: 0.25rem; outline: none }
.shrine-candle small { line-height: 1.15 }

.chandler, .outlook { display: grid; gap: 0.25rem; outline: none }
.chandler h2 { font-size: 1.1rem; font-weight: 400; color: var(--ember) }
.ware { display: grid; grid-template-columns: 1fr auto auto; align-items: center; gap: 0.4rem; min-height: 2.25rem; line-height: 1.15 }
.ware small { display: block }
.ware button { padding-inline: 0.6rem }
.outlook p { margin-bottom: 0.25rem; line-height: 1.25 }
.outlook strong { font-weight: 400; color: var(--ember) }

/* It has room for the longest words about a flame, so that other words never move anything. */
#story {
  grid-area: story;
  height: calc(4lh + 1rem);
  padding: 0.5rem 0.75rem;
  border-radius: 10px;
  background: #151830;
  font-size: 1rem;
  line-height: 1.25;
  overflow-y: auto;
}
#story > * { margin: 0; font: inherit }
#story h2 { color: var(--ember) }
@media (max-width: 23rem) { #story { height: calc(5lh + 1rem) } }

@media (orientation: portrait) {
  .recap { grid-template: "title" "picture" "story" "account" / minmax(0, 34rem); gap: 1.25rem }
  .recap hgroup { padding-top: 1rem }
  #story { margin-block: -0.5rem }
}

/* The list grows to show the flame that's pointed at, which mustn't scroll or narrow what it's in. So
   whichever part scrolls always has its bar. That's the whole page, unless the window is wide and has
   the height for a panel beside the tree. A tree that's beside the words stays in view either way. */
.account details { min-width: 0; overflow-anchor: none }
.night:has(.recap) { overflow-y: scroll }
@media (orientation: landscape) {
  @media (height > 30rem) {
    .night:has(.recap) { overflow-y: auto }
    .recap { height: 100dvh }
    .account { overflow-y: scroll }
  }
  @media (height <= 30rem) { .picture { position: sticky; top: 1rem } }
}
