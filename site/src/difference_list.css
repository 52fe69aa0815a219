ul { display: grid; gap: 0.6rem; margin: 0; padding: 0; list-style: none }
li { display: grid; margin: 0 }
strong { font-weight: 600 }
