/* The bar has room for a verdict of two lines, so that the map stays still under the pointer. */
.top-bar { flex: none; display: flex; align-items: center; gap: 6px 12px; min-height: 52px; padding: 2px 16px }
h1 { display: flex; align-items: center; gap: 9px; margin: 0; font-size: 1.1rem; white-space: nowrap }
.badge-cross { display: grid; place-items: center; width: 28px; height: 28px; border-radius: 7px; background: #c8261d; color: #fff }
.badge-cross :global(svg) { fill: currentColor; stroke: none }
.verdict { display: flex; align-items: center; gap: 5px; margin: 0; padding: 4px 10px; border-radius: 14px; background: var(--calm-wash); color: var(--calm); font-size: .8rem; line-height: 1.1; font-weight: 600 }
.verdict.trouble { background: var(--alarm-wash); color: var(--alarm) }
.buttons { display: flex; gap: 2px; margin-left: auto }
.primary { margin-left: 6px }

@media (max-width: 560px) {
  .top-bar { display: grid; grid-template-columns: 1fr auto; column-gap: 0; padding: 8px 12px }
  h1 { font-size: 1rem; white-space: normal }
  .verdict { grid-area: 2 / 1 / 3 / 3 }
}
