.thirds { display: grid; gap: 1rem 0.75rem; grid-template-columns: repeat(auto-fit, minmax(8.25rem, 1fr)) }
