<svg xmlns="http://www.w3.org/2000/svg" viewBox="0 0 32 32">
  <rect width="32" height="32" rx="7" fill="#0d4557"/>
  <path d="M4 12q3-2.5 6 0t6 0v14H4z" fill="#4fbcd6"/>
  <path d="M15 26l1-20h4c0 8 4 16 8 20z" fill="#f0f8fa"/>
</svg>
