<svg xmlns="http://www.w3.org/2000/svg" viewBox="0 0 32 32"><rect width="32" height="32" rx="7" fill="#26221e"/><path d="M16 7 3 24h13z" fill="#3f8fd6"/><path d="m16 7 13 17H16z" fill="#f0a04b"/></svg>
