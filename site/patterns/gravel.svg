<svg xmlns="http://www.w3.org/2000/svg" width="22" height="18" fill="none" stroke="#2b1d12" stroke-opacity=".33" stroke-linecap="round" stroke-linejoin="round"><circle cx="5" cy="5" r="2.4"/><circle cx="16" cy="13" r="1.8"/><path d="M14 4h.1M6 14h.1" stroke-width="1.6"/></svg>
