<svg xmlns="http://www.w3.org/2000/svg" viewBox="0 0 16 16"><path d="M1 1h8v4h6v10H1z" fill="#f6d9a0" stroke="#5b4128" stroke-width="1.4"/><path d="M3 3h4v3H3z" fill="#fff"/><path d="M3 5.5h4V11H3z" fill="#3f6fb5"/></svg>
