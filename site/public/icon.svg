<svg xmlns="http://www.w3.org/2000/svg" viewBox="0 0 32 32">
  <rect width="32" height="32" rx="7" fill="#141a48"/>
  <path d="M4 26Q16 12 28 26" fill="none" stroke="#ffcd73" stroke-width="3" stroke-linecap="round" stroke-dasharray="4 4.6"/>
  <path d="M16 3Q16 10 23 10Q16 10 16 17Q16 10 9 10Q16 10 16 3" fill="#fff"/>
</svg>
