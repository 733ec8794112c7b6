<svg xmlns="http://www.w3.org/2000/svg" viewBox="0 0 32 32" stroke="#26304a" stroke-width="2" stroke-linejoin="round">
  <circle cx="19" cy="6" r="4" fill="#ffd23f"/>
  <path d="M14 19 9 27M18 19l5 8" fill="none"/>
  <path d="M2 9h28c-2 7-4 10-9 10H11C6 19 4 16 2 9Z" fill="#fffdf7"/>
  <path d="M5 26h8v5H5Z" fill="#2f7fd6"/>
  <path d="M20 26h9v5h-9Z" fill="#e8533c"/>
</svg>
