<svg xmlns="http://www.w3.org/2000/svg" viewBox="0 0 32 32">
  <linearGradient id="warm" x2="1" y2="1"><stop stop-color="#f0702a"/><stop offset=".5" stop-color="#ffe066"/></linearGradient>
  <linearGradient id="cool" x2="1" y2="1"><stop offset=".3" stop-color="#1435b8"/><stop offset="1" stop-color="#4fc7a8"/></linearGradient>
  <clipPath id="round"><rect width="32" height="32" rx="8"/></clipPath>
  <g clip-path="url(#round)">
    <rect width="32" height="32" fill="url(#warm)"/>
    <path d="M0 26C16 30 14 3 32 7V32H0Z" fill="url(#cool)"/>
  </g>
</svg>
