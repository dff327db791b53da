<svg xmlns="http://www.w3.org/2000/svg" viewBox="0 0 32 32">
  <rect x="1" y="1" width="30" height="14" rx="5" fill="#f6cd4c"/>
  <rect x="1" y="17" width="14" height="14" rx="5" fill="#79c98b"/>
  <rect x="17" y="17" width="14" height="14" rx="5" fill="#7db7f0"/>
  <circle cx="8" cy="8" r="2" fill="#27303f"/>
  <circle cx="16" cy="8" r="2" fill="#27303f"/>
  <circle cx="24" cy="8" r="4" fill="#27303f"/>
</svg>
