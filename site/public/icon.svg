<svg xmlns="http://www.w3.org/2000/svg" viewBox="-16 -16 32 32" fill="none">
  <circle r="10" stroke="#dd9d52" stroke-width="11"/>
  <circle r="9.7" stroke="#f9a3bf" stroke-width="8"/>
  <path d="M-9-5l2-3M5-9l3 2M9 4l-1 3M-6 8l3 1" stroke="#fff" stroke-width="2.4" stroke-linecap="round"/>
</svg>
