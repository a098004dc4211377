<svg xmlns="http://www.w3.org/2000/svg" viewBox="0 0 32 32">
  <rect width="32" height="32" rx="7" fill="#0b7480"/>
  <path d="M2 25c4 0 2-12 5-12s2 11 4.5 11S13 7 16 7s2 17 4.5 17S22 12 25 12s1 13 5 13z" fill="#faf4e8"/>
</svg>
