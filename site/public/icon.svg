<svg xmlns="http://www.w3.org/2000/svg" viewBox="-16 -16 32 32">
  <circle r="16" fill="#19161d"/>
  <circle cy="-8" r="5.4" fill="#2c5eff"/>
  <circle cx="8" r="5.4" fill="#2c5eff"/>
  <circle cy="8" r="5.4" fill="#e8b64c"/>
  <circle cx="-8" r="5.4" fill="#2c5eff"/>
</svg>
