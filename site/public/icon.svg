<svg xmlns="http://www.w3.org/2000/svg" viewBox="0 0 32 32">
  <path d="M9 3h14M11 3v6M21 3v6M10 30h12" stroke="#96211b" stroke-width="3" stroke-linecap="round"/>
  <rect x="5" y="7" width="22" height="22" rx="7" fill="#d5352b"/>
  <path d="M16 11c1 4 5 6 5 9.5a5 4.5 0 0 1-10 0c0-3.5 4-5.5 5-9.5z" fill="#fff"/>
</svg>
