<svg xmlns="http://www.w3.org/2000/svg" width="32" height="18" fill="none" stroke="#2b1d12" stroke-opacity=".33" stroke-linecap="round" stroke-linejoin="round"><path d="M2 5q6-3 12 0q-6 2-12 0M18 14q6-3 12 0q-6 2-12 0"/></svg>
