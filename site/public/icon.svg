<svg xmlns="http://www.w3.org/2000/svg" viewBox="0 0 32 32">
  <rect width="32" height="32" rx="7" fill="#f7c552"/>
  <path d="M16 4 4 15h3v11h18V15h3Z" fill="#4a3524"/>
  <path d="M0 22q4-3 8 0t8 0 8 0 8 0v3a7 7 0 0 1-7 7H7a7 7 0 0 1-7-7Z" fill="#2a86a6"/>
</svg>
