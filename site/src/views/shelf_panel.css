section { outline: none }
footer { display: flex; gap: 8px }
