<svg xmlns="http://www.w3.org/2000/svg" viewBox="0 0 300 190" stroke="#0a1c2e" stroke-width="3" stroke-linejoin="round" stroke-linecap="round">
  <path d="M0 0h300v190H0z" fill="#fff" stroke="none"/>
  <circle cx="238" cy="46" r="21" fill="#ffd83d"/>
  <path d="M-5 122V96q40-22 75-14 30-26 62-8t72 48z" fill="#dcefcf"/>
  <path d="M-5 122h310v75H-5z" fill="#d5ecfa"/>
  <path d="M31 96l5-56h16l5 56z" fill="#fff"/>
  <path d="M33 75l1.4-16h19.2L55 75z" fill="#9c1500"/>
  <path d="M38 40V28h12v12z" fill="#ffd83d"/>
  <path d="M35 28l9-9 9 9zM32 40h24" fill="#0a1c2e"/>
  <path d="M84 112V98l12-10 12 10v14zM120 112v-11l11-9 11 9v11zM96 112v-8M131 112v-6" fill="#fff"/>
  <path d="M214 126v-14h11v14z" fill="#9c1500"/>
  <path d="M197 143v-17h48v17zM208 134h3M219 134h3M230 134h3" fill="#fff"/>
  <path d="M180 143h86l-13 18h-63z" fill="#0a1c2e"/>
  <path d="M20 148q8-7 16 0t16 0M78 170q8-7 16 0t16 0M118 143q8-7 16 0t16 0M250 177q8-7 16 0t16 0M120 32q9-4 14 5 5-9 14-5M160 50q7-3 10 4 3-7 10-4" fill="none"/>
</svg>
