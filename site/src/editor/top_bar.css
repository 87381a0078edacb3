.top-bar { display: flex; flex-wrap: wrap; align-items: center; gap: 8px 12px; padding: 10px 16px }
h1 { display: flex; align-items: center; gap: 9px; margin: 0; font-size: 1.1rem; white-space: nowrap }
.badge-cross { display: grid; place-items: center; width: 28px; height: 28px; border-radius: 7px; background: #c8261d; color: #fff }
.badge-cross :global(svg) { fill: currentColor; stroke: none }
.verdict { display: flex; align-items: center; gap: 5px; margin: 0; padding: 3px 10px; border-radius: 14px; background: var(--calm-wash); color: var(--calm); font-size: .8rem; font-weight: 600 }
.verdict.trouble { background: var(--alarm-wash); color: var(--alarm) }
.buttons { display: flex; gap: 2px; margin-left: auto }
.primary { margin-left: 6px }
