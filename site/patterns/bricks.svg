<svg xmlns="http://www.w3.org/2000/svg" width="24" height="16" fill="none" stroke="#2b1d12" stroke-opacity=".33" stroke-linecap="round" stroke-linejoin="round"><path d="M0 .5h24M0 8.5h24M6 .5v8M18 8.5v8"/></svg>
