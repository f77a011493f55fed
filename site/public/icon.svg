<svg xmlns="http://www.w3.org/2000/svg" viewBox="0 0 32 32">
  <rect width="32" height="32" rx="7" fill="#23665f"/>
  <path d="M10 4v24M22 4v24M5 11h22M5 22h22" stroke="#e6d35a" stroke-width="3" stroke-linecap="round"/>
  <path d="M10 11h0M22 11h0M10 22h0M22 22h0" stroke="#e0523a" stroke-width="5" stroke-linecap="round"/>
</svg>
