.event-heading {
  display: flex;
  flex-wrap: wrap;
  align-items: center;
  justify-content: space-between;
  gap: 0.5rem 1rem;

  h2 { font-size: 1.4rem }
  p { margin: 0; overflow-wrap: anywhere }
}

.figures {
  display: grid;
  grid-template-columns: repeat(auto-fit, minmax(9.5rem, 1fr));
  gap: 0.75rem;
  margin: 0;

  div { padding-left: 0.75rem; border-left: 2px solid var(--border) }
  dd { margin: 0 }
  dt, .note { font-size: 0.8rem; font-weight: 400; color: var(--muted-foreground) }
  .value { font-size: 1.4rem; font-weight: 650; line-height: 1.25 }
}
