/* Neighboring slips overlap by a pixel, so that they share one line to cut along. */
.slip { position: relative; display: flex; flex-direction: column; margin: -1px 0 0 -1px; padding: 11px 10px 7px; border: 1px dashed #000; background: #fff; break-inside: avoid }
.scissors { position: absolute; top: -7px; right: 12px; display: flex; background: #fff; font-size: 11px }
h3, h4, p, ol, li { margin: 0; padding: 0; color: inherit; font-family: inherit }

header { display: flex; flex-wrap: wrap; align-items: center; gap: 6px }
h3 { max-width: calc(100% - 27px); font-size: 17px; font-weight: 800; line-height: 1.1 }
.slip-number { flex: none; display: grid; place-items: center; width: 21px; height: 21px; border: 2px solid #000; border-radius: 50%; font-weight: 800 }
.stamp { flex: none; margin-left: auto; padding: 1px 4px; border: 1.5px solid #000; font-size: 9px; font-weight: 800; text-transform: uppercase; rotate: -4deg }
.ride { display: flex; justify-content: space-between; align-items: baseline; margin: 4px 0 3px }
.ride small { color: inherit; font-size: 9px }

ol { margin-bottom: 6px; border-top: 2px solid #000; list-style: none }
li { border-bottom: var(--rule) }

/* Two laps stand side by side where there's room, so that the slip is no taller than either. */
.two-laps .laps { display: grid; gap: 6px 21px; margin-top: 7px }
h4 { padding: 2px 5px; border: 2px solid #000; font-size: 11.5px; font-weight: 800; letter-spacing: .07em; line-height: 1.3; text-transform: uppercase }
.lap-sweep h4 { background: #000; color: #fff }
.hold p { margin: 4px 0; padding: 2px 4px; border: 4px double #000; font-size: 11.5px; font-weight: 700 }
@media (min-width: 480px) {
  .two-laps:not(.crowded) { grid-column: span 2 }
  .two-laps .laps { grid-template-columns: 1fr 1fr }
  .two-laps.crowded ol { columns: 150px; column-gap: 11px }
}

.crowded { grid-column: 1 / -1 }
.crowded ol { columns: 174px; column-gap: 21px; column-rule: var(--rule) }
.crowded li { break-inside: avoid }

.stop { padding: 3px 0 }
time { float: right; font-size: 10.5px }
.place { font-size: 10.5px; letter-spacing: .04em; text-transform: uppercase }
.wait .place { font-size: 11.5px; font-weight: 800 }
.place strong { padding: 1px 4px; background: #000; color: #fff; font-weight: 800 }
.awaited { padding-top: 1px }
.caution { margin-top: 3px; padding: 1px 4px; border: var(--rule); border-left-width: 6px; font-size: 11.5px; font-weight: 700 }

.leg { display: flex; align-items: center; gap: 5px; min-height: 24px; padding-left: 12px; font-size: 13px }
.rope { display: flex; align-items: center; min-height: 24px; font-weight: 800; break-after: avoid }
.grade { width: 12px; font-size: 11px; text-align: center }
.initials { align-self: stretch; width: 38px; margin-left: auto; border-inline: var(--rule) }
.broken { padding: 4px 12px; background: repeating-linear-gradient(135deg, #000 0 2px, #fff 2px 6px) }
.broken p { flex: 1; padding: 1px 4px; background: #fff; font-size: 11.5px }
.broken b { text-transform: uppercase }

footer { display: flex; justify-content: space-between; gap: 6px; margin-top: auto; font-size: 9px }
