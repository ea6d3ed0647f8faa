<svg xmlns="http://www.w3.org/2000/svg" viewBox="-25 -62 50 50">
  <g fill="#78c43c"><ellipse cy="-33" rx="23" ry="15"/><circle cx="-12" cy="-46" r="10"/><circle cx="12" cy="-46" r="10"/></g>
  <g fill="#fff"><circle cx="-12" cy="-46" r="6.5"/><circle cx="12" cy="-46" r="6.5"/></g>
  <g fill="#1c2a1e"><circle cx="-11.5" cy="-46" r="3.6"/><circle cx="11.5" cy="-46" r="3.6"/></g>
  <path d="M-10 -31Q0 -22 10 -31" fill="none" stroke="#24451c" stroke-width="3" stroke-linecap="round"/>
</svg>
