figure { display: grid; gap: 0.2rem; margin: 0 }
figcaption { display: flex; justify-content: space-between; margin: 0; color: var(--muted-foreground); font-size: 0.75rem }
.spread { width: 100%; height: 4.5rem; border-bottom: 1px solid var(--border) }
.short { fill: var(--muted-foreground); opacity: 0.3 }
.enough { fill: var(--primary-text) }

.worst { padding-top: 0.75rem; border-top: 1px solid var(--border); font-size: 0.85rem }
.worst dt { flex: none; max-width: 50% }
