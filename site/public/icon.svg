<svg xmlns="http://www.w3.org/2000/svg" viewBox="0 0 32 32"><rect width="32" height="32" rx="8" fill="#4b44b8"/><path d="M6 16a10 10 0 0 1 20 0z" fill="#fff"/><path d="M16 16v7a2.5 2.5 0 0 0 5 0" fill="none" stroke="#fff" stroke-width="2" stroke-linecap="round"/></svg>
