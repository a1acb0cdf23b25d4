<svg xmlns="http://www.w3.org/2000/svg" viewBox="0 0 32 32">
  <rect width="32" height="32" rx="5" fill="#fbf7ea"/>
  <g fill="none" stroke-width="2.5" stroke-linecap="round">
    <path d="M8.5 7v18M13.5 7v18M18.5 7v18M23.5 7v18" stroke="#1f3a34"/>
    <path d="M4 22 28 10" stroke="#bf2a26"/>
  </g>
</svg>
