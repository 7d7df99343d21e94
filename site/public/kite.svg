<svg xmlns="http://www.w3.org/2000/svg" viewBox="0 0 32 32">
  <rect width="32" height="32" rx="7" fill="#24709b"/>
  <path d="M2 14Q16 8 30 14Q16 30 2 14Z" fill="#ff8570"/>
  <path d="M10 9h12M12 5.5h8" stroke="#f3dc9b" stroke-width="2.5" stroke-linecap="round"/>
</svg>
