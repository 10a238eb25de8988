/* Telling a story, the record of what was told, and the verdict. */
.story { display: grid; gap: .35rem; margin: 0; padding: 0; list-style: none }
.story li { display: grid; grid-template-columns: minmax(0, 1fr) 7.5rem 13.5rem 2.9rem; align-items: center; gap: .5rem; margin: 0; padding: .35rem .5rem; border-radius: var(--radius) }
.story select { width: 100% }
.story .badge:empty { visibility: hidden }
.reminder { border-bottom: 0 }
.reminder p { margin-block: 0 .5rem }
.untrue { background: color-mix(in srgb, var(--primary) 9%, transparent) }

.record h2, .record h3 { margin: 0 }
.trails, .stops { margin: 0; padding: 0; list-style: none }
.trails { display: grid; gap: 1.1rem }
.trail { display: grid; gap: .4rem; margin: 0 }
.stops { display: grid; grid-template-columns: repeat(4, minmax(0, 1fr)); gap: .5rem 1.1rem }
.stops > li { position: relative; display: grid; align-content: start; gap: .1rem; margin: 0; padding: .5rem .6rem; border: 1px solid var(--border); border-radius: var(--radius); font-size: .9rem }
.stops > li + li::before { content: "›"; position: absolute; top: 50%; left: -.55rem; translate: -60% -55%; color: var(--muted-foreground); font-size: 1.3rem }
.stops strong { overflow: hidden; text-overflow: ellipsis; white-space: nowrap }
.stops .in-dispute { border-color: var(--primary-text); background: color-mix(in srgb, var(--primary) 7%, transparent) }
.told .gate { vertical-align: bottom }
.dispute { display: flex; gap: .4rem; margin: 0; color: var(--primary-text); font-size: .92rem; font-weight: 600 }
.dispute svg { flex: none; margin-top: .2em }
.truth { margin-top: .2rem; padding-top: .25rem; border-top: 1px dashed var(--input); color: var(--primary-text); font-style: italic; font-weight: 600 }
.trail .badge { font-family: var(--font-sans); vertical-align: middle }
.notes ul { margin-block: 0 .5rem }

.suspects { grid-template-columns: repeat(auto-fill, minmax(min(100%, 11rem), 1fr)) }
.suspects label { justify-content: start; gap: .6rem; padding: .6rem }
.suspects strong { overflow: hidden; text-overflow: ellipsis; white-space: nowrap }
/* A long name loses its end, whichever side that's on. */
:is(.stops, .suspects) strong > bdi { display: block; width: fit-content; max-width: 100%; overflow: inherit; text-overflow: inherit }
.verdict { display: grid; justify-items: center; gap: .6rem; text-align: center }
.verdict > * { margin: 0 }
.verdict .seal { font-size: 2.75rem; animation: stamp .5s ease-in }
.verdict h2 { font-size: 2rem }
@keyframes stamp { from { scale: 2.4; opacity: 0 } }

@media (width < 44rem) {
  .story li { grid-template-columns: 6.6rem minmax(0, 1fr); padding-inline: .25rem }
  .story li > span:first-child { grid-column: 1 / -1; grid-row: 1 }
  .story .badge { grid-column: 2; grid-row: 1; justify-self: end }
  .stops { grid-template-columns: 1fr; gap: .25rem }
  .stops > li { grid-template-columns: minmax(0, 1fr) auto 8.2rem; align-items: center; column-gap: .6rem; padding-block: .3rem; font-size: .85rem }
  .stops .drops { display: none }
  .stops .truth { grid-column: 1 / -1 }
  .stops > li + li::before { content: none }
}
