<svg xmlns="http://www.w3.org/2000/svg" viewBox="0 0 32 32">
  <rect width="32" height="32" rx="7" fill="#06121c"/>
  <path d="M4 26h7m2-6h7m2-6h6" stroke="#9fdcff" stroke-width="2.5" stroke-linecap="round"/>
  <path d="M10 4c2 3 4 5 4 7.5a4 4 0 0 1-8 0c0-2.5 2-4.5 4-7.5z" fill="#ffc94a"/>
</svg>
