<svg xmlns="http://www.w3.org/2000/svg" viewBox="-16 -16 32 32">
  <circle r="14" fill="#0b2a33" stroke="#5d6668" stroke-width="4"/>
  <path d="M0 -9 7.8 4.5 -4.5 7.8Z" fill="#f2bd66"/>
</svg>
