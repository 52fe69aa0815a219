<svg xmlns="http://www.w3.org/2000/svg" width="24" height="20" fill="none" stroke="#2b1d12" stroke-opacity=".33" stroke-linecap="round" stroke-linejoin="round"><path d="M3 8l3-6l4 5zM15 13l6 1l-4 5z"/></svg>
