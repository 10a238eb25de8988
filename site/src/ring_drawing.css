.ring { position: relative; width: 100%; max-width: 24rem; aspect-ratio: 1; margin-inline: auto; --face: 2.6rem }
.ring.crowded { --face: 2rem }
.ring > svg { display: block; width: 100%; height: auto }
.track { fill: color-mix(in srgb, var(--primary) 4%, transparent); stroke: var(--input); stroke-width: .35 }
.middle { position: absolute; inset: 30%; display: grid; place-content: center; justify-items: center; text-align: center }
ol { margin: 0; padding: 0; list-style: none }
ol li { position: absolute; width: var(--face); height: var(--face); margin: 0; translate: -50% -50%; transition: left .4s, top .4s }
li :global(.avatar) { width: var(--face); height: var(--face); font-size: calc(var(--face) * .38); box-shadow: 0 0 0 3px var(--card) }
.mine :global(.avatar) { box-shadow: 0 0 0 2px var(--card), 0 0 0 4px var(--primary) }
.name {
  position: absolute; top: 100%; left: 50%; translate: -50% .3rem; max-width: 5.6rem; padding: 0 .25rem;
  overflow: hidden; border-radius: 4px; background: var(--card); font-size: .8rem; font-weight: 600;
  line-height: 1.25; text-overflow: ellipsis; white-space: nowrap;
}
.crowded .name { max-width: 4.6rem; font-size: .72rem }
.seat-count { font: 600 2.6rem/1 var(--font-heading) }
.arrow { fill: var(--muted-foreground) }
.thread { fill: none; stroke: var(--primary-text); stroke-linecap: round }
.mark {
  position: absolute; top: -.3rem; right: -.4rem; display: grid; place-items: center; width: 1.15rem; height: 1.15rem;
  border-radius: 50%; background: #2f7040; color: white; box-shadow: 0 0 0 2px var(--card);
}
.mark.stand-in { background: #6b5f55 }
.mark.forger { background: var(--wax) }
.mark :global(svg) { width: .8rem; height: .8rem; color: inherit; stroke-width: 3 }
.dispute-counts { margin: .5rem 0 0; padding: 0; list-style: none; color: var(--primary-text); font-size: .88rem; text-align: center }
.dispute-counts li { margin: 0 }
.crowded .mark { top: -.55rem; right: -.65rem }
