<svg xmlns="http://www.w3.org/2000/svg" viewBox="-16 -16 32 32"><path d="M-16 0l8-14h16l8 14l-8 14h-16z" fill="#171d3f"/><circle r="8" fill="none" stroke="#55c8f7" stroke-width="3.5"/></svg>
