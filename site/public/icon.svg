<svg xmlns="http://www.w3.org/2000/svg" viewBox="0 0 32 32"><rect width="32" height="32" rx="7" fill="#161b3d"/><path d="M15 7a9 9 0 1 0 10 10A7.5 7.5 0 0 1 15 7Z" fill="#ffd884"/></svg>
