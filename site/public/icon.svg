<svg xmlns="http://www.w3.org/2000/svg" viewBox="0 0 32 32">
  <rect width="32" height="32" rx="5" fill="#a3262c"/>
  <path d="M16 3l13 13-13 13L3 16z" fill="#f1e4c6"/>
  <path d="M16 8l8 8-8 8-8-8z" fill="#1f3557"/>
  <path d="M16 13l3 3-3 3-3-3z" fill="#e0a63c"/>
</svg>
