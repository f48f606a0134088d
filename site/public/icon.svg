<svg xmlns="http://www.w3.org/2000/svg" viewBox="-16 -16 32 32">
  <rect x="-16" y="-16" width="32" height="32" rx="5" fill="#0e2f5c"/>
  <circle r="11" fill="none" stroke="#ffd36b" stroke-width="5" pathLength="24" stroke-dasharray="1"/>
  <circle r="6" fill="#8fefff"/>
</svg>
