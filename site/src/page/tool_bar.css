.segmented { display: flex; flex: none; width: 100%; }
.segmented button { flex: 1; flex-direction: column; gap: 3px; height: auto; padding: 8px 0 6px; }
.segmented button[aria-pressed="true"] { background: var(--primary); color: var(--primary-foreground); }

@media (max-width: 760px) {
  .segmented button { flex-direction: row; gap: 4px; padding: 8px 0; font-size: 0.8rem; }
}
