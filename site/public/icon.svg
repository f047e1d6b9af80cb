<svg xmlns="http://www.w3.org/2000/svg" viewBox="-18 -19 36 36" stroke-linecap="round" stroke-linejoin="round">
  <path d="M-4-9L-8-17Q0-14 8-17L4-9Q16-4 16 7 16 14 0 14-16 14-16 7-16-4-4-9Z" fill="#c98f45" stroke="#43291c" stroke-width="2"/>
  <path d="M-5-9H5" stroke="#fff3d6" stroke-width="3"/>
</svg>
