<svg xmlns="http://www.w3.org/2000/svg" viewBox="0 0 32 32" stroke="#4a2626" stroke-width="1.5" stroke-linecap="round" stroke-linejoin="round">
  <path fill="#f09a9d" d="M4 13 2 3l11 2M28 13l2-10-11 2"/>
  <circle fill="#fbbdba" cx="16" cy="17" r="13"/>
  <ellipse fill="#f5959d" cx="16" cy="21" rx="6" ry="4.5"/>
  <path fill="none" d="M8 13q2.5 2.5 5 0M19 13q2.5 2.5 5 0M14 20v2M18 20v2"/>
</svg>
