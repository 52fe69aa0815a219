<svg xmlns="http://www.w3.org/2000/svg" width="24" height="10" fill="none" stroke="#2b1d12" stroke-opacity=".33" stroke-linecap="round" stroke-linejoin="round"><path d="M0 5q6-5 12 0t12 0"/></svg>
