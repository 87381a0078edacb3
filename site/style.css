@import "stet/look";

@palette { color: #24508f; gray: cool }

:root {
  --font-size: 14px;
  --alarm: #b91c13;
  --alarm-wash: #fdeceb;
  --calm: #17603a;
  --calm-wash: #e2f4e8;
  --tray: #d5dae1;
}

@media (prefers-color-scheme: dark) {
  :root { --alarm: #ff9188; --alarm-wash: #3d1a18; --calm: #8fdcae; --calm-wash: #143222; --tray: #272d36 }
}

/* A button that shrank as it's pressed would lose a click on its edge, and a tooltip lies over the next row. */
button:active { scale: none }
.tip { pointer-events: none }

.grade-green { color: #229a4e }
.grade-blue { color: #2678e0 }
.grade-mark { margin-right: 4px; font-size: .85em }

/* A patroller's number, on their own color. */
.bib { display: grid; place-items: center; width: 24px; height: 24px; border-radius: 50%; background: var(--own); color: #fff; font-size: 12px; font-weight: 700 }

.steps { display: flex; flex-wrap: wrap; align-items: center; justify-content: space-between; gap: 0 12px; padding-inline: 16px; border-bottom: 1px solid var(--border) }
.steps [role=tablist] { border: 0; box-shadow: none }
.steps small { padding-block: 5px }
.panel { padding: 8px 10px 12px }
.hint { margin: 0 6px 8px; color: var(--muted-foreground); font-size: 13px; overflow-wrap: anywhere }

@media screen {
  .tray { padding: clamp(8px, 1.3vw, 28px); background: var(--tray) }
}

/* With room for both, the editor and the form sit side by side, and each scrolls by itself. */
@media screen and (min-width: 1000px) {
  .desk { display: grid; grid-template-columns: minmax(0, 1fr) min(50%, 880px); height: 100dvh }
  .editor { display: flex; flex-direction: column; overflow-y: auto }
  .panel { flex: 1 0 200px; overflow-y: auto; scroll-padding-bottom: 48px }
  .tray { overflow-y: auto }

  /* Notices go in the map's sky, clear of the form and the controls. A tall stack of them lets
     clicks through to the runs. */
  .toasts { --toasts-inset: 50px auto auto 6px; width: clamp(180px, 15vw, 320px) }
  .toasts, .toast { pointer-events: none }
  .toast { padding-block: 4px; font-size: 13px }
  .toast button { pointer-events: auto }
}

@media print {
  :root, body { color-scheme: light; background: #fff }
  .editor { display: none }
}

@page { margin: 12mm }
