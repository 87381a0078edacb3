ol, li, .lap { margin: 0; padding: 0; list-style: none; outline: none }
.routes { container-type: inline-size }
.route:focus-visible { border-radius: 9px; outline: 2px dotted var(--own) }

.hints { display: grid }
.hint { grid-area: 1 / 1 }
.unseen { visibility: hidden }

.lap { display: grid; grid-template-columns: 24px 74px 104px minmax(0, 1fr) 46px auto; align-items: center; gap: 4px 3px; padding: 3px 2px 3px 6px; border: 1.5px solid transparent; border-radius: 9px }
.lap.chosen { border-color: var(--own); background: var(--muted) }
input, .lift { width: 100%; min-width: 0; height: 28px; min-height: 0; padding-block: 0; padding-left: 6px }
input { font-weight: 600; text-align: left }
.lift { padding-right: 20px; background-position: right 9px center, right 5px center; font-size: 12px }
.lap:not(.chosen, :hover) :is(input, .lift) { border-color: transparent; background-color: transparent; box-shadow: none }
.take-off { grid-area: 1 / -2 }

.add-lap { height: 28px; min-height: 0; padding: 0; color: var(--muted-foreground); font-size: 11px; line-height: 1.1; white-space: normal }
.lap-name { grid-column: span 2; display: flex; align-items: center; justify-content: start; gap: 13px; min-height: 28px; padding-left: 5px; font-size: 13px; font-weight: 600 }

.chain { display: flex; flex-wrap: wrap; gap: 4px 10px; padding-left: 2px }
.chain-link { position: relative; display: flex; border: 1px solid var(--border); border-radius: 6px; background: var(--background); font-size: 12px }
.chain-link:not(:last-child)::after { content: "›"; position: absolute; right: -8px; align-self: center; color: var(--muted-foreground) }
.chain-link > button { display: flex; align-items: center; gap: 4px; min-height: 26px; padding: 0 5px; border-radius: 5px }
.chain-link > button:hover { background: var(--muted) }
.chain-link > .remove { margin-left: -4px; padding: 0 4px; color: var(--muted-foreground) }
.chain-link > .remove:hover { color: var(--alarm) }
.broken { border: 1px dashed var(--alarm); background: var(--alarm-wash); color: var(--alarm); font-weight: 600 }

footer, footer label { display: flex; align-items: center; justify-content: space-between; gap: 8px }
footer { padding-block: 5px }
footer label { margin-right: 6px; font-size: 13px }
footer input { width: auto; font-weight: 400 }

.menu-note { margin: 0; padding: 5px 8px; color: var(--muted-foreground); font-size: 12px; font-weight: 400 }
.offer { padding-block: 3px; color: var(--foreground); font-size: 14px; font-weight: 400; line-height: 1.3 }
.offer small { display: block; color: var(--muted-foreground) }
.offer em { color: var(--alarm); font-size: 12px; font-style: normal; font-weight: 600 }

@media (min-width: 1000px) {
  footer { position: sticky; bottom: -12px; background: var(--background) }
}

@container (max-width: 560px) {
  .lap { grid-template-columns: 24px minmax(0, 1fr) 106px 48px auto; padding-block: 6px }
  .chain { grid-area: 2 / 1 / 3 / -1 }
}
