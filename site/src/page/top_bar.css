header {
  grid-area: bar;
  display: flex;
  align-items: center;
  gap: 4px;
  padding: 8px 14px;
  border-bottom: 1px solid var(--border);
  background: var(--panel);
}

h1 {
  display: flex;
  align-items: center;
  gap: 10px;
  min-width: 0;
  margin: 0 auto 0 0;
  font: 500 1.2rem/1.1 var(--font-heading);
  letter-spacing: 0;
}

h1 img { width: 28px; height: 28px; }

@media (max-width: 760px) {
  header { gap: 0; padding-inline: 10px; }
  header :global(button) { flex: none; width: 36px; padding-inline: 0; }
  h1 { font-size: 0.9rem; gap: 8px; }
}
