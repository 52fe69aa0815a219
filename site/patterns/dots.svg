<svg xmlns="http://www.w3.org/2000/svg" width="10" height="10" fill="none" stroke="#2b1d12" stroke-opacity=".33" stroke-linecap="round" stroke-linejoin="round"><path d="M2 2h.1M7 7h.1" stroke-width="1.6"/></svg>
