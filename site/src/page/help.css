.help { width: min(760px, 100vw - 24px); max-width: none; }
.columns { --gap: 32px; }

ol { display: grid; gap: 14px; align-content: start; margin: 0; color: var(--muted-foreground); }
strong { color: var(--foreground); }
