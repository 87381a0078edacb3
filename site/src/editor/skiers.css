.swept { fill: none; stroke: #8fd6ae; stroke-width: 12px }
.guest { fill: #3c475c; stroke: #fff; stroke-width: 1.5px }
.guest.missed { fill: #d21f14; r: 7px }
.patroller circle { stroke: #fff; stroke-width: 2.5px }
.patroller text { fill: #fff; font-size: 16px; font-weight: 700; text-anchor: middle }
