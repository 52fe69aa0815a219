<svg xmlns="http://www.w3.org/2000/svg" width="20" height="12" fill="none" stroke="#2b1d12" stroke-opacity=".33" stroke-linecap="round" stroke-linejoin="round"><path d="M1 3h7M11 9h7"/><path d="M14 3h.1M4 9h.1" stroke-width="1.6"/></svg>
