p { margin-bottom: 1.25rem; padding: 0.75rem 1rem; border-radius: 0.8rem; background: var(--possible-wash) }
