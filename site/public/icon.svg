<svg xmlns="http://www.w3.org/2000/svg" viewBox="0 0 64 64">
  <rect width="64" height="64" rx="14" fill="#2f5d3f"/>
  <g fill="#e2553b"><circle cx="35" cy="14" r="3.6"/><circle cx="40" cy="12" r="3.8"/><circle cx="45" cy="14.5" r="3.2"/><ellipse cx="48" cy="30" rx="2.6" ry="4"/></g>
  <path d="M48 20l8 4-8 3z" fill="#f0b63c"/>
  <path d="M28 47v8h4M36 47v8h4" fill="none" stroke="#f0b63c" stroke-width="2.5" stroke-linecap="round" stroke-linejoin="round"/>
  <path d="M9 19c6 1 9 9 16 9 4 0 6-2 6-5a9 9 0 0 1 18 0v8c0 11-7 18-18 18C17 49 9 38 9 19z" fill="#fdf8ec"/>
  <path d="M21 35c3 7 12 8 17 2" fill="none" stroke="#d9cba8" stroke-width="2.5" stroke-linecap="round"/>
  <circle cx="42.5" cy="22" r="1.7" fill="#22301f"/>
</svg>
