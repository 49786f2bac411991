.axis {
  position: relative;
  padding-top: 1.5rem;
  border-top: 1px solid var(--muted-foreground);
  color: var(--muted-foreground);
  font-size: 0.75rem;
  text-align: center;
}

.tick { position: absolute; top: 0; padding-top: 6px; translate: -50%; }
.tick::before { content: ""; position: absolute; top: 0; left: 50%; height: 4px; border-left: 1px solid; }
