<svg xmlns="http://www.w3.org/2000/svg" width="240" height="120">
  <filter id="wear" x="0" y="0" width="1" height="1">
    <feTurbulence type="fractalNoise" baseFrequency="0.45" numOctaves="3" seed="7" stitchTiles="stitch"/>
    <feColorMatrix values="0 0 0 0 0  0 0 0 0 0  0 0 0 0 0  0 0 0 -6 4.5"/>
  </filter>
  <rect width="240" height="120" filter="url(#wear)"/>
</svg>
