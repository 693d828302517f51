<svg xmlns="http://www.w3.org/2000/svg" viewBox="0 0 32 32">
  <path d="M10 2h12c-4 5 6 6 6 14 0 6-5 9-7 14H11C9 25 4 22 4 16 4 8 14 7 10 2Z" fill="#c4622f"/>
  <path d="M4 16l7-2 5 3 6-3 6 2M16 2l-2 7 2 8-1 6 2 7" fill="none" stroke="#ffdc7d" stroke-width="1.8"/>
</svg>
