<style>
  text { font-family: "Trebuchet MS", "DejaVu Sans", sans-serif; font-size: 13px; fill: #aab4d4 }
  .title { font-family: Georgia, "DejaVu Serif", serif; font-size: 28px; fill: #fdf0d0 }
  .page { fill: #11162a }
  .deck { fill: #1b2342; stroke: #39446f; stroke-width: 10 }
  .bulb { fill: #ffe3a1 }
  .scale-bar { fill: none; stroke: #aab4d4; stroke-width: 1.5 }
  .platform { fill: #252f55; stroke: #7f8bbb; stroke-dasharray: 4 4 }
  .arm, .beam, .arm-edge { fill: none; stroke: #b8955a; stroke-linecap: round }
  .arm-edge { stroke: #11162a }
  .beam-line { stroke: #e2c07e }
  .column { fill: #d9def0; fill-opacity: .55; stroke: #f2f4fc }
  .post { fill: #7fc4e8; fill-opacity: .55; stroke: #bfe6fa }
  .fence { fill: none; stroke: #e9dcc0; stroke-width: 2 }
  .hub { fill: #e2c07e; stroke: #11162a; stroke-width: 1.5 }
  .pin { fill: #5c4724 }
  .halo { fill: none; stroke-linecap: round; stroke-opacity: .7 }
  .halo.near-miss { stroke: #ffd23c }
  .halo.clash { stroke: #ff3b3b }
  .path { fill: none; opacity: .24 }
  .trail { fill: none; stroke-width: 2.5; stroke-linejoin: round; opacity: .8 }
  .number { text-anchor: middle; font-size: 11px; font-weight: bold; fill: #11162a }
  .outlined { font-size: 12px; fill: #fff; stroke: #11162a; stroke-width: 3.5; stroke-linejoin: round; paint-order: stroke }
  .post-name { text-anchor: middle; fill: #bfe6fa }
  .leader { stroke: #bfe6fa; opacity: .6 }
  .seat { fill: #fff; stroke: #11162a; stroke-width: 1.5 }
  .heading { font-size: 14px; fill: #fdf0d0 }
  .clock { font-size: 22px; fill: #fdf0d0 }
  .ball { fill: #8ff5e0 }
  .dish-label { font-size: 12px; fill: #fdf0d0; stroke: #11162a; stroke-width: 3; paint-order: stroke }
  .forward { text-anchor: middle }
  .rim { text-anchor: end }
  .chart { fill: #1b2342 }
  .cruise { fill: #252f55 }
  .line, .swatch { fill: none; stroke-width: 2; stroke-linejoin: round }
  .dot { stroke: #11162a }
  .ticks { stroke: #566294 }
  .time { font-size: 12px; text-anchor: middle }
  .playhead { stroke: #fff; stroke-width: 1.5 }
  .mark { stroke-width: 4; stroke-linecap: round }
  .mark.near-miss { stroke: #ffd23c }
  .mark.clash { stroke: #ff3b3b }
  .note { font-size: 12px }
  .note.warning { fill: #ffa24a }
  .note.near-miss { fill: #ffd23c }
  .note.clash { fill: #ff7b7b }
</style>
<defs>
  <!-- A cottage from above, on a floor of radius 1. It takes its color from the fill around it. -->
  <g id="roof">
    <circle r="1" fill="#46527f" opacity=".85"/>
    <rect x=".3" y="-.3" width=".55" height=".6" rx=".06" fill="#e9dcc0"/>
    <rect x="-.66" y="-.68" width="1.06" height="1.36" rx=".05"/>
    <path d="M-.66-.68L-.13-.3V.3L-.66.68Z" fill="#000" opacity=".28"/>
    <path d="M.4-.68L-.13-.3V.3L.4.68Z" fill="#fff" opacity=".22"/>
    <path d="M-.66.68L-.13.3L.4.68Z" fill="#000" opacity=".13"/>
    <rect x="-.56" y="-.52" width=".2" height=".2" fill="#f4e8d0"/>
    <rect x="-.51" y="-.47" width=".1" height=".1" fill="#4a3328"/>
  </g>
  <g id="nothing"/>
  <circle id="alert1" r="1.12" fill="#ffd23c" fill-opacity=".35" stroke="#ffd23c" stroke-width=".1"/>
  <circle id="alert2" r="1.2" fill="#ff3b3b" fill-opacity=".6" stroke="#ff3b3b" stroke-width=".18"/>
  <path id="arrow" d="M0-2.5H54V-8L72 0L54 8V2.5H0Z" fill="#8ff5e0" stroke="#11162a"/>
  <radialGradient id="beam" cx="0" cy="0" r="90" gradientUnits="userSpaceOnUse">
    <stop stop-color="#fff" stop-opacity=".55"/><stop offset="1" stop-color="#fff" stop-opacity="0"/>
  </radialGradient>
  <path id="gaze" d="M0 0L36.6-82.2A90 90 0 0 1 36.6 82.2Z" fill="url(#beam)"/>
</defs>
