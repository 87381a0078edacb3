.timeline { display: grid; grid-template-columns: 24px 62px minmax(0, 1fr) 38%; align-items: center; gap: 8px; min-height: 34px; padding-inline: 6px }
.play { grid-column: span 2 }
input { width: 100%; min-width: 0; margin: 0 }
b { font-weight: 600 }
.now { font-size: 18px; font-weight: 700; font-variant-numeric: tabular-nums }
.doing { color: var(--muted-foreground); font-size: 12.5px; line-height: 1.2; overflow-wrap: anywhere }
.doing.waiting { color: var(--foreground); font-weight: 600 }
.hint.trouble { color: var(--alarm) }

/* A long name is cut in its own element, so that it loses its end whichever way it reads. */
b :global(bdi) { display: block; overflow: hidden; text-align: left; text-overflow: ellipsis; white-space: nowrap }

/* A bar is a run, and the dotted line that shows between two of them is a wait. */
.bars { position: relative; height: 12px }
.bars::before { content: ""; position: absolute; inset: 5px 0 auto; border-top: 2px dotted var(--muted-foreground) }
.bars span { position: absolute; height: 100%; border-inline: 1px solid var(--background); border-radius: 4px; background: var(--own) }
.bars i { position: absolute; inset-block: -11px; border-left: 1.5px solid var(--foreground) }
