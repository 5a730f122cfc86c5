.join-code { font: 600 2rem ui-monospace, monospace; letter-spacing: 0.15em; color: var(--primary-text) }
