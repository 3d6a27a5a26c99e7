<svg xmlns="http://www.w3.org/2000/svg" viewBox="0 0 32 32">
  <rect width="32" height="32" rx="8" fill="#1d2440"/>
  <rect x="6" y="7" width="19" height="4.5" rx="1.5" fill="#7fb2ff"/>
  <rect x="6" y="13.75" width="16" height="4.5" rx="1.5" fill="#5fd6b4"/>
  <rect x="6" y="20.5" width="20" height="4.5" rx="1.5" fill="#c9a5ff"/>
</svg>
