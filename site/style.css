@import "stet/look";
@import "./letters.css";
@import "./record.css";

/* Sealing wax on parchment. The build works out the other colors from this one. */
@palette { color: #9b1c24; gray: warm }

:root {
  --background: light-dark(#f5eddc, #191412);
  --card: light-dark(#fffbf1, #241d1a);
  --popover: var(--card);
  --secondary: light-dark(#f1e7d3, #382d28);
  --border: light-dark(#e2d5ba, #3b302b);
  --font-heading: "Iowan Old Style", "Palatino Linotype", Palatino, Georgia, "Liberation Serif", serif;
  --font-size: 15px;
  --radius: 8px;
  --wax: radial-gradient(circle at 35% 30%, #d0453f, #9b1c24 55%, #6d1018);
  --wax-shape: 52% 48% 45% 55% / 47% 54% 46% 53%;
}

h1, h2, h3 { font-family: var(--font-heading) }
h1 { font-size: 2rem }
h2 { font-size: 1.4rem }
h3 { font-size: 1.15rem }
.brand { font-family: var(--font-heading); font-size: 1.25rem }

.seal {
  display: inline-grid; place-items: center; flex: none; width: 1.6em; height: 1.6em;
  border-radius: var(--wax-shape); background: var(--wax); color: #f7d3c6;
  box-shadow: inset 0 0 0 .1em #7d141c, inset 0 0 0 .14em #c9504a, 0 .04em .1em #0006;
}
.seal svg { width: .8em; height: .8em; color: inherit }

.notice { display: grid; justify-items: center; gap: 1.25rem; max-width: 36rem; margin: 16vh auto; padding: 1rem; text-align: center }

/* Signing in */
.welcome { display: flex; flex-wrap: wrap; align-items: center; align-content: center; justify-content: center; gap: 2rem 5rem; min-height: 100dvh; padding: 1.5rem }
.pitch { display: grid; gap: 1rem; max-width: 28rem }
.pitch > * { margin: 0 }
.pitch .seal { font-size: 4rem; rotate: -8deg }
.pitch h1 { font-size: clamp(2.5rem, 7vw, 3.75rem); line-height: 1 }
.pitch h1 + p { font: 1.3rem/1.45 var(--font-heading) }
.sign-in { width: 100%; max-width: 24rem }
.signed-out { visibility: hidden }
.sign-in-again { width: 26rem; border: 0; background: none; box-shadow: none }
.sign-in-again[open] { display: grid; gap: 1rem }
.sign-in-again > .row { order: -1 }
.sign-in-again::backdrop { background: var(--background) }

/* The hall */
.notice > * { margin: 0 }
.notice .seal { font-size: 3rem }
.court-code { font: 600 1.9rem/1.2 var(--font-heading); letter-spacing: .16em; color: var(--primary-text) }
.seat-name { flex: 1; min-height: 1.9rem }
.setting { display: grid; justify-items: center; gap: .25rem; text-align: center }
.setting > :is(label, p) { margin: 0; font-weight: 600 }
.next-game { display: grid; justify-items: center; gap: .5rem; text-align: center }
.next-game > :is(button, .button) { min-height: 2.75rem; padding-inline: 1.75rem; font-size: 1.05rem }
/* These lines hold names, so they wrap on a phone where a list would cut them short. */
:is(.past-games, .votes) small { white-space: normal }
.door { border-color: var(--primary) }

/* A game */
.game { gap: 1rem }
.game-board { display: grid; grid-template-columns: minmax(0, 1fr) 22rem; align-items: start; gap: 1.25rem }
.ring-card { display: grid; justify-items: center; gap: .25rem; padding: .5rem .75rem }
.bell-pull { justify-content: center }
.role { padding-block: .2rem }
.role summary svg { color: var(--primary-text) }
.role h3 { margin-block: 0 .25rem }
.role p { margin-block: 0 .75rem }
#game-heading { scroll-margin-top: 5rem }
/* A court's name can hold characters that end its <bdi> early, but none gets out of a box. */
#game-heading a { display: inline-block }

@media (width < 60rem) { .game-board { grid-template-columns: minmax(0, 1fr) } }

/* The talk stays in view beside a long record, even in a short window. */
@media (width >= 60rem) { .game-board > aside { position: sticky; top: min(4rem, 100dvh - 52rem) } }

/* Talk */
.talk { --gap: .6rem }
.talk form { flex-wrap: nowrap; align-items: start }
.talk form > div { flex: 1; min-width: 0 }
.remarks { height: 11rem; overflow-y: auto; overflow-wrap: anywhere }
.remarks p { margin: 0 0 .35rem }
.remark strong { margin-inline-end: .2rem }
.remark.mine strong { color: var(--primary-text) }

/* The rules */
.rules { width: min(100vw, 30rem); white-space: normal }
.rules h3 { margin-block: .5rem -.75rem }
.rules ol { margin-block: -.5rem }
.rules li { margin-block: .4rem }
.pitch .ghost { margin-inline-start: -.75rem }
@media (width < 40rem) { header .rules-label { display: none } }
