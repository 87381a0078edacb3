/* The map is a picture of snow, so it keeps its colors in the dark theme. */
.map { flex: none; display: block; width: 100%; max-height: 50dvh; color: #151b26; user-select: none }
path { fill: none; stroke-linecap: round }
text { fill: #1f2a3d; font-size: 17px; text-anchor: middle; paint-order: stroke; stroke: #f1f1f8; stroke-width: 3px; stroke-linejoin: round }

.piste { cursor: pointer }
.piste, .rest { outline: none }
.step-rehearsal .piste { opacity: 1; pointer-events: none }
.step-rehearsal .unswept .line { display: none }
.reach { stroke: transparent; stroke-width: 40px }
.snow { stroke: #fff; stroke-width: 18px; transition: stroke .15s }
.line { stroke: currentColor; stroke-width: 4px }
.symbol { fill: currentColor }
.map:not(.step-runs) .piste:not(.closed, .unswept) .line { stroke: none }

.piste.closed .snow { stroke: #cfd5e1 }
.piste.closed .line { stroke: #778196; stroke-width: 3px; stroke-dasharray: 0 9 }
.piste.closed tspan { fill: #5d677a }
.piste.unswept .snow { stroke: #ffc9c2 }
.piste.unswept .line { stroke: #d21f14; stroke-dasharray: 8 10 }
.piste.unswept .run-name { fill: #b91c13; font-weight: 700 }
.piste.roped .snow { stroke: #ffd98a }
.map .piste:focus-visible .snow { stroke: #ffc933 }
.map .rest:focus-visible .piste .snow { stroke: #ffe9a3 }
@media (hover: hover) {
  .map .piste:hover .snow { stroke: #ffe9a3 }
}

.track { stroke-width: 2.5px; opacity: .75; pointer-events: none; transition: stroke-width .15s }
.track.chosen { stroke-width: 7px; opacity: 1 }
.track.early { stroke-dasharray: 16 12 }
.track.closed { stroke-dasharray: 2 13 }

.rope path { stroke: #151b26; stroke-width: 10px }
.rope .stripes { stroke: #ffc933; stroke-width: 6px; stroke-linecap: butt; stroke-dasharray: 6 4 }
.rope, .caption, .legend { pointer-events: none }
.caption, .legend { font-size: 21px; font-weight: 700; text-anchor: start }
.caption { text-anchor: end }

.signpost { pointer-events: none }
.signpost circle { fill: #fff; stroke: #1f2a3d; stroke-width: 3px }
.signpost rect { fill: #151b26; stroke: #fff; stroke-width: 1.5px }
.place { font-size: 14px; font-weight: 700; letter-spacing: .03em; text-transform: uppercase }
.wait-word { fill: #fff; stroke: none; font-size: 13px; font-weight: 700 }

/* The map shrinks to fit a phone, so its labels grow, and some step aside to make room. */
@media (max-width: 560px) {
  .piste text, .caption, .legend { font-size: 28px; letter-spacing: -.02em }
  .symbol { font-size: 18px }
  .place { font-size: 26px; letter-spacing: -.02em; text-transform: none }
  .signpost rect, .wait-word { scale: 1.3 }
  .at-bowl_floor, .at-midway_hut { translate: 24px 0 }
  .at-creek_bridge { translate: 32px 0 }
  .at-old_mine { translate: 14px 34px }
  .at-larch_top { translate: -12px -2px }
  .at-beaver_pond, .at-base { translate: 0 7px }
  .on-lantern, .on-snowshoe { translate: -11px 8px }
  .on-ore_chute { translate: 5px 5px }
  .piste .on-main_street { font-size: 24px }
  .on-home_run { translate: 46px 27px }
}
