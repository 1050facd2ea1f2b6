<svg xmlns="http://www.w3.org/2000/svg" viewBox="0 0 900 140" width="900" height="140">
  <defs>
    <linearGradient id="plume" x1="0" y1="1" x2="0" y2="0">
      <stop offset="0" stop-color="#cfe6ee" stop-opacity=".4"/>
      <stop offset="1" stop-color="#cfe6ee" stop-opacity="0"/>
    </linearGradient>
    <g id="vent">
      <path fill="url(#plume)" d="M-2-52c-3-14-14-18-11-32s-6-20 2-34h44c2 18-14 22-17 36s-12 16-14 30z"/>
      <path fill="#03141f" d="M-24 12l9-22 3-14 4 3 3-19 2-13h6l2 17 4 10 3-7 3 1 2 20 10 24z"/>
      <path fill="#ffb066" d="M-3-54h6v2h-6z"/>
    </g>
  </defs>
  <path fill="#03141f" opacity=".35" d="M0 104c50-16 90-24 150-10s100 12 160-8 110-4 170 10 110-18 180-14 130 44 240 22v36H0z"/>
  <use href="#vent" x="110" y="120"/>
  <use href="#vent" transform="translate(165 126) scale(.6)"/>
  <use href="#vent" transform="translate(390 124) scale(-.85 .85)"/>
  <use href="#vent" x="610" y="122"/>
  <use href="#vent" transform="translate(790 126) scale(.7)"/>
  <path fill="#03141f" d="M0 124c60-10 110-8 170 0s120 4 180-4 130 10 200 4 120-6 190 0 110 9 160 0v16H0z"/>
</svg>
