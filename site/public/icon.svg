<svg xmlns="http://www.w3.org/2000/svg" viewBox="0 0 32 32">
  <rect width="32" height="32" rx="6" fill="#0b3850"/>
  <path d="M0 6a6 6 0 0 1 6-6h20a6 6 0 0 1 6 6v8l-4 3-4-3H8l-4 3-4-3z" fill="#b4d8e6"/>
  <path d="M13 0h6v14l-3 6-3-6z" fill="#ff7a1a"/>
  <path d="M10 22q6 5 12 0M7 26q9 6 18 0" fill="none" stroke="#fff1c9" stroke-width="1.5" stroke-linecap="round"/>
</svg>
