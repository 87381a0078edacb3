// The mountain at dusk, behind the runs.
import ./terrain

pub view Scenery() {
  <g aria-hidden="true">
    <linearGradient id="sky" x2="0" y2="1">
      <stop offset="0" stop-color="#a9bde3"/>
      <stop offset="0.3" stop-color="#f2cfc9"/>
      <stop offset="0.5" stop-color="#ffe2b8"/>
    </linearGradient>
    <linearGradient id="snow" x2="1" y2="0.5">
      <stop offset="0.2" stop-color="#f6ecee"/>
      <stop offset="1" stop-color="#d8e3f3"/>
    </linearGradient>
    // The scenery runs past the map's edges, to fill a frame that's wider than the map.
    <rect x="-900" width="2700" height="560" fill="url(#sky)"/>
    <circle cx="92" cy="128" r="30" fill="#fff4dc"/>
    <path
      fill="#b4b7d8"
      d="M-900,260 L-600,150 -380,230 -170,130 -50,175 25,122 110,165 165,128 300,200 700,170 775,105 835,150 880,128 1010,200 1150,140 1400,240 1800,160 V560 H-900z"
    />
    <path
      fill="url(#snow)"
      d="M-420,560 L-130,400 0,305 70,232 125,196 165,188 225,122 280,92 335,80 400,36 450,12 505,40 580,88 620,96 662,90 720,140 770,215 835,262 900,335 1040,420 1320,560z"
    />
    <path
      fill="#8fa3cc"
      opacity="0.2"
      d="M450,12 L505,40 580,88 620,96 570,150 520,130 495,80z M662,90 L720,140 770,215 835,262 900,335 790,280 700,190z M280,92 L335,80 385,130 330,118z"
    />
    <path fill="#7d9f9f" opacity="0.5" d={terrain.forest()}/>
  </g>
}
