<svg xmlns="http://www.w3.org/2000/svg" viewBox="0 0 32 32">
  <rect width="32" height="32" rx="7" fill="#0b1433"/>
  <path d="M16 6l8 8-8 12-8-12z" fill="none" stroke="#ecbe6e" stroke-width="1.5"/>
  <path d="M16 6h0M24 14h0M16 26h0M8 14h0" stroke="#fff" stroke-width="5" stroke-linecap="round"/>
</svg>
