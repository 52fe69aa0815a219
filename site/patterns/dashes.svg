<svg xmlns="http://www.w3.org/2000/svg" width="20" height="10" fill="none" stroke="#2b1d12" stroke-opacity=".33" stroke-linecap="round" stroke-linejoin="round"><path d="M1 2.5h9M11 7.5h8"/></svg>
