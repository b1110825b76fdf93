<svg xmlns="http://www.w3.org/2000/svg" viewBox="-14 -22 28 28" fill="#e2483d" stroke="#7a241e" stroke-width="1.2">
  <circle cy="-16" r="3.4" fill="#fff6e4"/>
  <path d="M-10 -2 C-10 -18 10 -18 10 -2 Z"/>
  <rect x="-11" y="-4" width="22" height="5.5" rx="2.5"/>
</svg>
