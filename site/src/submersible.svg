<svg xmlns="http://www.w3.org/2000/svg" viewBox="0 0 200 110" width="200" height="110">
  <defs>
    <linearGradient id="beam" x1="1" y1="0" x2="0" y2=".8">
      <stop offset="0" stop-color="#fff6d0" stop-opacity=".55"/>
      <stop offset=".85" stop-color="#fff6d0" stop-opacity="0"/>
    </linearGradient>
  </defs>
  <path fill="url(#beam)" d="M112 42L0 62l46 48z"/>
  <path fill="#f26b2b" d="M134 20l4-13h18l6 13z"/>
  <path fill="#9db4c0" d="M184 30h10v3h-10zM193 21h4v21h-4zM124 52h3v7h-3zM160 52h3v7h-3zM116 58h54v3h-54z"/>
  <path fill="#f4f8fa" d="M128 18h38l20 8v11l-20 17h-38a18 18 0 0 1 0-36z"/>
  <path fill="#f26b2b" d="M166 18l5 2v30l-5 4z"/>
  <g fill="#ffd98a" stroke="#16384a" stroke-width="2.5">
    <circle cx="127" cy="36" r="6.5"/>
    <circle cx="147" cy="36" r="6.5"/>
  </g>
</svg>
