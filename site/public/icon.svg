<svg xmlns="http://www.w3.org/2000/svg" viewBox="0 0 32 32">
  <path d="M1 5h30v22H1zl15 13L31 5" fill="#ffe6e2" stroke="#ff8aa5" stroke-width="2" stroke-linejoin="round"/>
  <circle cx="16" cy="17" r="6" fill="#b82350"/>
</svg>
