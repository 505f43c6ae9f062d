<svg xmlns="http://www.w3.org/2000/svg" viewBox="-14 -14 28 28">
  <circle r="13" fill="#ffc94d"/>
  <path d="M-4.5-1.5h9" stroke="#1b1230" stroke-width="10" stroke-linecap="round"/>
  <path d="M-3.8-2.8v2.6M3.8-2.8v2.6" stroke="#fff" stroke-width="2.8" stroke-linecap="round"/>
</svg>
