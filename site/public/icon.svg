<svg xmlns="http://www.w3.org/2000/svg" viewBox="-66 -66 132 132">
  <g fill="#8a5632"><circle cx="-48" r="17"/><circle cx="48" r="17"/><circle r="48"/></g>
  <path fill="#f5d3a6" d="M0-20C-10-34-35-30-34-8c0 6 3 10 5 13C-40 22-24 41 0 41S40 22 29 5c2-3 5-7 5-13C35-30 10-34 0-20Z"/>
  <g fill="#35200f"><circle cx="-15" cy="-7" r="7"/><circle cx="15" cy="-7" r="7"/><path d="M-17 17h34a17 17 0 0 1-34 0Z"/></g>
</svg>
