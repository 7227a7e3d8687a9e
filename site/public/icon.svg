<svg xmlns="http://www.w3.org/2000/svg" viewBox="0 0 32 32">
  <path d="M11 6a5 5 0 0 1 10 0v3l8 6v13a3 3 0 0 1-3 3H6a3 3 0 0 1-3-3V15l8-6z" fill="#e9b92b"/>
  <path d="M16 28V14m0 10-7-6m7 6 7-6" stroke="#1d1a14" stroke-width="2.5" stroke-linecap="round"/>
  <circle cx="16" cy="6" r="2" fill="#1d1a14"/>
</svg>
