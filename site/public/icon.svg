<svg xmlns="http://www.w3.org/2000/svg" viewBox="0 0 32 32">
  <rect width="32" height="32" rx="6" fill="#27403a"/>
  <path d="M3 11q12 3 26-2q-3 11-10 14h-8l-2-6z" fill="#f1e6cb"/>
</svg>
