.layers { flex: none; gap: 4px; margin-inline: -16px; padding: 8px 16px 0; border-top: 1px solid var(--border); }

.layers :global(ul) { gap: 0; scrollbar-width: thin; }
.layers :global(.sortable-row) { gap: 2px; padding: 2px; border: 0; background: var(--panel); }

header { display: flex; align-items: center; }
header h2 { flex: 1; }

.layer { display: flex; flex: 1; align-items: center; gap: 4px; min-width: 0; }

.choose { display: flex; flex: 1; align-items: center; justify-content: start; gap: 10px; padding: 3px; border-radius: 6px; font-size: 0.875rem; }
.choose[aria-pressed="true"] { background: var(--primary); color: var(--primary-foreground); font-weight: 600; }

canvas { width: 45px; height: 30px; border-radius: 3px; }
.faded .choose > * { opacity: 0.5; }
