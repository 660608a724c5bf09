<svg xmlns="http://www.w3.org/2000/svg" viewBox="0 0 32 32"><rect width="32" height="32" rx="5" fill="#123f85"/><circle cx="16" cy="16" r="12.5" fill="none" stroke="#fff" stroke-width="2"/><g fill="#ffd966"><ellipse cx="16" cy="13" rx="4" ry="6"/><path d="M13 20h6v1a3 3 0 0 1-6 0z"/></g></svg>
