.glance { display: none; }

@media screen and (width < 62rem) {
  .glance {
    position: sticky;
    bottom: 0.5rem;
    display: flex;
    align-items: center;
    justify-content: center;
    gap: 0.5rem;
    padding: 0.65rem;
    border-radius: 2rem;
    background: var(--primary);
    box-shadow: 0 2px 10px #0005;
    color: var(--primary-foreground);
    font-weight: 600;
    text-align: center;
    text-decoration: none;
  }
}
