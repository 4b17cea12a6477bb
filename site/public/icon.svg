<svg xmlns="http://www.w3.org/2000/svg" viewBox="-42 -53 84 84">
  <path d="M5-19Q14-42 33-48Q40-22 25-3H-25Q-40-22-33-48Q-14-42-5-19" fill="#b57a35"/>
  <ellipse rx="31" ry="26" fill="#f4c469"/>
  <circle cx="-13" cy="-4" r="6" fill="#241629"/>
  <circle cx="13" cy="-4" r="6" fill="#241629"/>
  <path d="M-11 11h8l-4 10zM3 11h8l-4 10z" fill="white"/>
</svg>
