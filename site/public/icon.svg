<svg xmlns="http://www.w3.org/2000/svg" viewBox="0 0 32 32">
  <rect width="32" height="32" rx="7" fill="#143d33"/>
  <rect x="5" y="7" width="16" height="5" rx="2" fill="#5fc2a5"/>
  <rect x="11" y="14" width="16" height="5" rx="2" fill="#5fc2a5"/>
  <rect x="8" y="21" width="8" height="5" rx="2" fill="#e8b964"/>
</svg>
