<svg xmlns="http://www.w3.org/2000/svg" width="24" height="20" fill="none" stroke="#2b1d12" stroke-opacity=".33" stroke-linecap="round" stroke-linejoin="round"><path d="M3 2l3 5l3-5M15 12l3 5l3-5"/></svg>
