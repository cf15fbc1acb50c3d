<!-- The drawings in the rider's view. -->
<defs>
  <clipPath id="window"><rect x="-220" y="-150" width="440" height="280" rx="14"/></clipPath>
  <rect id="window-frame" x="-220" y="-150" width="440" height="280" rx="14" fill="none" stroke-width="5"/>
  <linearGradient id="dusk" x2="0" y2="1">
    <stop stop-color="#1d2457"/><stop offset=".6" stop-color="#6b4a86"/><stop offset="1" stop-color="#f09a6c"/>
  </linearGradient>
  <linearGradient id="boards" x2="0" y2="1">
    <stop stop-color="#232a4c"/><stop offset="1" stop-color="#46527f"/>
  </linearGradient>
  <radialGradient id="glow">
    <stop stop-color="#ffe3a1" stop-opacity=".8"/><stop offset="1" stop-color="#ffe3a1" stop-opacity="0"/>
  </radialGradient>
  <rect id="sky" x="-220" y="-150" width="440" height="150" fill="url(#dusk)"/>
  <rect id="floor" x="-220" y="-.5" width="440" height="131" fill="url(#boards)"/>
  <path id="fir" d="M-11 0L-4-14H-8L0-34L8-14H4L11 0Z" fill="#1e2448"/>
  <g id="tent">
    <path d="M-34 0V-18L0-44L34-18V0Z" fill="#b8506a"/>
    <path d="M-20 0V-18L0-44L-7-18V0ZM7 0V-18L0-44L20-18V0Z" fill="#e8cdbb"/>
    <path d="M0-44V-56L12-52L0-48" fill="#f2b84b" stroke="#f2b84b"/>
  </g>
  <pattern id="skyline" y="-150" width="1200" height="150" patternUnits="userSpaceOnUse">
    <g transform="translate(0,150)">
      <path d="M40-120h0M130-100h0M210-135h0M330-112h0M420-138h0M500-96h0M590-126h0M700-108h0M790-140h0M880-118h0M990-132h0M1080-102h0M1160-128h0"
        stroke="#fff" stroke-width="2" stroke-linecap="round"/>
      <circle cx="90" cy="-96" r="34" fill="url(#glow)"/><circle cx="90" cy="-96" r="13" fill="#fff4d6"/>
      <path d="M0 0V-20Q120-52 260-22T520-24T820-30T1060-18T1200-20V0Z" fill="#463a70"/>
      <g transform="translate(380,-58)" fill="none" stroke="#262a55" stroke-width="2">
        <path d="M-22 58L0 0L22 58M-48 0H48M0-48V48M-34-34L34 34M-34 34L34-34"/><circle r="48"/>
        <circle r="48" stroke="#ffe3a1" stroke-width="5" stroke-linecap="round" stroke-dasharray="0 18.85"/>
      </g>
      <path d="M880 0L888-70H884L900-92L916-70H912L920 0Z" fill="#e8cdbb"/>
      <path d="M882-12L917-28L915-40L883-24ZM885-42L913-56L912-66L886-52ZM884-70L900-92L916-70Z" fill="#b8506a"/>
      <use href="#tent" x="200"/><use href="#tent" x="640"/><use href="#tent" x="1090"/>
      <use href="#fir" x="30"/><use href="#fir" x="54"/><use href="#fir" x="290"/>
      <use href="#fir" x="510"/><use href="#fir" x="536"/><use href="#fir" x="750"/>
      <use href="#fir" x="778"/><use href="#fir" x="800"/><use href="#fir" x="990"/>
    </g>
  </pattern>
  <g id="cottage">
    <ellipse rx="1" ry=".13" fill="#161b36"/>
    <rect x=".36" y="-1.85" width=".2" height=".5" fill="#c9b596"/>
    <rect x="-.72" y="-1.1" width="1.44" height="1.1" fill="#f4e8d0"/>
    <rect x="-.72" y="-1.1" width="1.44" height=".18" fill="#000" opacity=".15"/>
    <path d="M-.95-1.02L-.32-1.8H.32L.95-1.02Z"/>
    <path d="M-.16 0V-.55A.16 .16 0 0 1 .16-.55V0Z"/>
    <path d="M-.6-.76h.3v.34h-.3ZM.3-.76h.3v.34h-.3ZM-.45-.76v.34M.45-.76v.34M-.6-.59h.3M.3-.59h.3"
      fill="#ffd873" stroke="#6b4a32" stroke-width=".03"/>
  </g>
  <!-- A column or a post. The ride file gives no height, so it runs out of the top of the window. -->
  <g id="pillar">
    <path d="M-1-9999V0A1 .13 0 0 0 1 0V-9999Z"/>
    <path d="M-1-9999V0L-.88 .06V-9999Z" fill="#11162a" opacity=".3"/>
    <path d="M-.7-9999V.09H-.35V-9999Z" fill="#fff" opacity=".35"/>
    <path d="M.4-9999V.119A1 .13 0 0 0 1 0V-9999Z" fill="#11162a" opacity=".3"/>
  </g>
  <g id="lamp">
    <path d="M-.12 0L-.035-.3V-2.2H.035V-.3L.12 0Z" fill="#161b36"/>
    <circle cy="-2.3" r=".6" fill="url(#glow)"/><circle cy="-2.3" r=".15" fill="#fff4d6"/>
  </g>
  <g id="lantern">
    <path d="M0 0V52" stroke="#11162a" stroke-width="2"/>
    <circle cy="68" r="32" fill="url(#glow)"/>
    <path d="M-9 58H9L7 80H-7Z" fill="#ffd873" stroke="#11162a" stroke-width="2"/>
    <path d="M-13 59L0 48L13 59Z" fill="#11162a"/>
  </g>
  <g id="dish" stroke="#7f8bbb">
    <circle r="35" fill="#11162a" fill-opacity=".85"/><path d="M-35 0H35M0-35V35" opacity=".5"/>
    <path d="M-5-36L0-43L5-36Z" fill="#fdf0d0" stroke="none"/>
  </g>
</defs>
