<svg xmlns="http://www.w3.org/2000/svg" viewBox="0 0 40 40">
  <rect width="40" height="40" rx="4" fill="#bf3b27"/>
  <g fill="none" stroke="#fbf5e6" stroke-linecap="round" stroke-linejoin="round">
    <rect x="3" y="3" width="34" height="34" rx="2"/>
    <path stroke-width="2.6" d="M19 7.5Q17 16 13 23Q23 26 30 32M26 16Q24 29 9.5 32M8 15.5H32"/>
  </g>
</svg>
