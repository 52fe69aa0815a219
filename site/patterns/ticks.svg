<svg xmlns="http://www.w3.org/2000/svg" width="24" height="20" fill="none" stroke="#2b1d12" stroke-opacity=".33" stroke-linecap="round" stroke-linejoin="round"><path d="M3 7l4-5M6 8l4-5M15 12l4 5M18 11l4 5"/></svg>
