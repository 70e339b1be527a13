<svg xmlns="http://www.w3.org/2000/svg" viewBox="0 0 32 32"><rect width="32" height="32" rx="6" fill="#17272b"/><path d="M4 28V13l4-6 4 6v15z" fill="#b5533c"/><path d="M12 28V18h7v10z" fill="#f1ece0"/><path d="M19 28V16l4.5-13L28 16v12z" fill="#e3bd78"/></svg>
