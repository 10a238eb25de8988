/* Letters, and the desk that they're handled on. */
.gate-crown { --gate: light-dark(#805c00, #e8c252) }
.gate-raven { --gate: light-dark(#4b3d78, #bcb0ee) }
.gate-river { --gate: light-dark(#12628c, #7cc6ee) }
.gate-rose { --gate: light-dark(#ad2a66, #f59cc4) }
.gate { display: inline-flex; align-items: center; gap: .3em; color: var(--gate); font-weight: 600; white-space: nowrap }
.gate svg { flex: none; width: 1.1em; height: 1.1em; color: inherit }

.drops { display: inline-flex; flex-wrap: wrap; justify-content: center; gap: .12em; vertical-align: middle }
.drops i { width: .6em; height: .6em; border-radius: var(--wax-shape); background: var(--wax) }
.scales { display: flex; flex-wrap: wrap; align-items: center; gap: .5rem; font: 1.35rem var(--font-heading) }
.scales svg { width: 1.5rem; height: 1.5rem }

.envelope, .paper {
  color-scheme: light; aspect-ratio: 3 / 2; width: 100%; max-width: 20rem; margin-inline: auto; border-radius: 3px;
  color: #3a2c1c; box-shadow: 0 1px 2px #0004, 0 8px 20px #3a2c1c30;
}
.envelope {
  display: grid; place-items: center; rotate: -1.5deg;
  background: conic-gradient(at 50% 52%, #f0dfb6 55deg, #cdb684 55.6deg, #e2cd9e 57deg 122deg, #e9d7ab 122.6deg 237.4deg, #e2cd9e 238deg 303deg, #cdb684 304.4deg, #f0dfb6 305deg);
}
.paper {
  display: grid; align-content: center; gap: .6rem; padding: 1.25rem 1.5rem; rotate: 1deg;
  background: linear-gradient(#f8edd0 33%, #eee0bb 33.5%, #f8edd0 40% 66%, #eee0bb 66.5%, #f8edd0 73%);
  font: italic 1.1rem var(--font-heading); animation: unfold .4s ease-out;
}
.paper p { margin: 0 }
.summons { text-align: center }
.summons h3 { margin: 0; color: #9b1c24; font-size: 1.45rem }
.words { display: grid; justify-items: center; font-size: 1.8rem }
.words del { font-size: 1.1rem; text-decoration-color: #9b1c24; text-decoration-thickness: 2px }
.signature { text-align: end }
.signature::before { content: "— " }

/* A new step fades in, and takes no clicks meanwhile, so a double click can't make two moves. */
.desk { display: grid; gap: 1.25rem; animation: arrive .45s ease-out }
.desk > * { margin-block: 0; min-width: 0 }
.summons + footer { animation: arrive .45s ease-out }
.desk > footer { display: flex; flex-wrap: wrap; justify-content: end; gap: .6rem; padding-top: 1rem; border-top: 1px solid var(--border) }
.desk > footer button { min-height: 2.6rem; padding-inline: 1.1rem }
.desk-top { display: grid; grid-template-columns: repeat(auto-fit, minmax(min(100%, 16rem), 1fr)); align-items: center; gap: 1.75rem }
.waiting { display: grid; justify-items: center; gap: .5rem; padding-block: 1rem; text-align: center }
.waiting > * { margin: 0 }
.waiting > svg { width: 2rem; height: 2rem; color: var(--primary-text) }
.waiting-line > span { display: inline-block }
.waiting-line .muted { white-space: nowrap }
/* On a phone, three or more names with times are easier to scan as a column. */
@media (width < 40rem) { .waiting-line:has(.muted):has(> :nth-child(3)) > span { display: block } }
@keyframes arrive { from { opacity: .2; pointer-events: none } 95% { pointer-events: none } }
@keyframes unfold { from { scale: 1 .35; opacity: .4 } }

/* Radio buttons drawn as tiles. */
.tiles { display: grid; grid-template-columns: 1fr 1fr; gap: .5rem; min-width: 0 }
.tiles label {
  position: relative; display: flex; align-items: center; justify-content: center; gap: .4rem; min-height: 2.75rem; margin: 0;
  padding: .4rem; border: 1px solid var(--input); border-radius: var(--radius); cursor: pointer;
}
.tiles input { position: absolute; inset: 0; width: 100%; height: 100%; margin: 0; opacity: 0; cursor: inherit }
.tiles label:hover { background: var(--secondary) }
.tiles label:has(:checked) { border-color: var(--primary-text); background: color-mix(in srgb, var(--primary) 9%, transparent); box-shadow: 0 0 0 1px var(--primary-text) }
.tiles label:has(:focus-visible) { outline: 2px solid var(--ring); outline-offset: 2px }
.wax-tiles { grid-template-columns: repeat(5, 1fr) }
.wax-tiles label { flex-direction: column; gap: .1rem; padding-inline: .1rem }
.wax-tiles .drops { font-size: .75rem }

.route, .progress { display: flex; flex-wrap: wrap; align-items: center; gap: .35rem 0; margin: 0; padding: 0; list-style: none; color: var(--muted-foreground) }
.route li, .progress li { margin: 0 }
.route li + li::before { content: "→"; margin-inline: .6rem; color: var(--muted-foreground); font-weight: 400 }
.route [aria-current] { color: var(--primary-text); font-weight: 700 }
.progress li { padding: .25rem .7rem; border-radius: 1rem; font-size: .9rem }
.progress [aria-current] { background: var(--primary); color: var(--primary-foreground); font-weight: 600 }
