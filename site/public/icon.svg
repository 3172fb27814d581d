<svg xmlns="http://www.w3.org/2000/svg" viewBox="0 0 32 32">
  <rect x="5" y="1" width="22" height="30" rx="4" fill="#fbf4e2" stroke="#0c1415"/>
  <path d="M16 6c3 5 7 8 7 13a7 7 0 0 1-14 0c0-5 4-8 7-13z" fill="#2a93b3"/>
</svg>
