<svg xmlns="http://www.w3.org/2000/svg" viewBox="0 0 32 32">
  <rect width="32" height="32" rx="7" fill="#0c3538"/>
  <rect x="4" y="17" width="6" height="9" rx="1.5" fill="#9cc4ff"/>
  <rect x="12" y="6" width="8" height="20" rx="1.5" fill="#7fe0d2"/>
  <rect x="22" y="17" width="6" height="9" rx="1.5" fill="#e2b0f5"/>
</svg>
