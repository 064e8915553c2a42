<svg xmlns="http://www.w3.org/2000/svg" viewBox="0 0 32 32">
  <path d="M20 12 29 3" stroke="#96592f" stroke-width="5" stroke-linecap="round"/>
  <circle cx="13" cy="19" r="12" fill="#d9594a"/>
  <circle cx="13" cy="19" r="9" fill="#f9a79a"/>
</svg>
