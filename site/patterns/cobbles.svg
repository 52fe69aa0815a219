<svg xmlns="http://www.w3.org/2000/svg" width="26" height="20" fill="none" stroke="#2b1d12" stroke-opacity=".33" stroke-linecap="round" stroke-linejoin="round"><ellipse cx="7" cy="5" rx="5" ry="3"/><ellipse cx="19" cy="15" rx="4" ry="3"/></svg>
