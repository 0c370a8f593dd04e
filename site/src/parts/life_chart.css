.life-chart { position: relative; display: flex; gap: clamp(0.25rem, 1.5vw, 1rem); height: 12rem; margin: 2.25rem 0 2rem; box-shadow: 0 1px var(--border) }
.column { position: relative; display: flex; flex: 0 1 4.5rem; flex-direction: column; justify-content: end; min-width: 0; text-align: center }
.column > * { flex: none }
.column b { align-self: center; margin-bottom: 0.4rem; line-height: 1; padding-inline: 0.15rem; font-size: 0.9rem; background: var(--card) }
.column small { position: absolute; inset: 100% 0 auto; padding-top: 0.2rem; color: var(--muted-foreground); white-space: nowrap }

.ordinary { background: var(--gas) }
.busy { background: var(--busy) }
.short .ordinary { background: var(--gap) }
.in-use span { opacity: 0.35 }
.usual { border-top: 2px dashed var(--muted-foreground) }
.life-chart .usual { position: absolute; inset-inline: 0 }

.key { display: flex; flex-wrap: wrap; gap: 0.3rem 1rem; margin: 0; padding: 0; font-size: 0.8rem; color: var(--muted-foreground) }
.key li { display: flex; align-items: center; gap: 0.35rem; margin: 0 }
.key span { width: 1rem }
.key span:not(.usual) { height: 1rem; border-radius: 4px }

@media (min-width: 40rem) {
  .column small::before { content: "No. " }
}
