<svg xmlns="http://www.w3.org/2000/svg" viewBox="0 0 16 16">
  <rect width="16" height="16" rx="3" fill="#19203a"/>
  <path d="M7 2h2v3h2v4H5V5h2z" fill="#55a7c6"/>
  <path d="M3 9h10v5H9v-3H7v3H3z" fill="#f4f4d6"/>
</svg>
