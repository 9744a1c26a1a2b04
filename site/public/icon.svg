<svg xmlns="http://www.w3.org/2000/svg" viewBox="0 0 32 32">
  <path d="M1 16h30" stroke="#8a3a22" stroke-width="3" stroke-linecap="round"/>
  <path d="M5 12h22v12a5 5 0 0 1-5 5H10a5 5 0 0 1-5-5z" fill="#e0623a"/>
  <path d="M6 11q10-8 20 0z" fill="#e0623a"/>
  <circle cx="16" cy="5.5" r="2.5" fill="#8a3a22"/>
  <path d="M4 12h24" stroke="#fff6e3" stroke-width="2.5" stroke-linecap="round"/>
</svg>
