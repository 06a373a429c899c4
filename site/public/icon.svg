<svg xmlns="http://www.w3.org/2000/svg" viewBox="0 0 32 32"><rect width="32" height="32" rx="7" fill="#8f1d33"/><path d="m16 5 3.2 7.3 7.8.7-5.9 5.3 1.7 7.7L16 22l-6.8 4 1.7-7.7L5 13l7.8-.7z" fill="#ecc877"/></svg>
