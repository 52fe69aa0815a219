<svg xmlns="http://www.w3.org/2000/svg" width="22" height="18" fill="none" stroke="#2b1d12" stroke-opacity=".33" stroke-linecap="round" stroke-linejoin="round"><path d="M3 6l2.5-4L8 6"/><path d="M16 4h.1M5 14h.1M17 13h.1" stroke-width="1.6"/></svg>
