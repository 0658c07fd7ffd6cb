<svg xmlns="http://www.w3.org/2000/svg" viewBox="-8 -8 16 16"><g transform="rotate(-40)"><ellipse rx="7.5" ry="5.5" fill="#7c4726"/><path d="M-6.5 .5Q-3-1.7 0 0T6.5-.5" fill="none" stroke="#f5dcaf" stroke-width="1.2" stroke-linecap="round"/></g></svg>
