<svg xmlns="http://www.w3.org/2000/svg" viewBox="0 0 32 32" fill="none" stroke-width="6">
  <path d="M17 3A13 13 0 1 1 4.3 21.6" stroke="#5b54d6"/>
  <path d="M3.5 19.6A13 13 0 0 1 6.1 7.6" stroke="#4caf7d"/>
  <path d="M7.6 6.1A13 13 0 0 1 15 3" stroke="#e0a63c"/>
</svg>
