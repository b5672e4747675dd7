.notice {
  display: flex;
  align-items: center;
  gap: 0.7rem;
  padding: 0.55rem 0.7rem;
  border-radius: var(--radius);
  background: color-mix(in oklab, var(--mark) 22%, var(--card));
  font-size: 0.875rem;
  color: var(--foreground);
  text-decoration: none;

  span { display: grid }
  small { color: inherit }
}

.answer { margin: 0; font-size: 1.05rem }
.pair { column-gap: 2rem }

.changeovers {
  --bar-height: 1.4rem;
  display: grid;
  align-content: center;
  margin: 0;
  padding: 0;
  list-style: none;

  button {
    display: grid;
    grid-template-columns: 5.6rem minmax(0, 1fr) 3.6rem;
    align-items: center;
    gap: 0.5rem;
    width: 100%;
    padding: 0.5rem 0.3rem;
    font-size: 0.85rem;
    text-align: start;

    &:hover { background: var(--secondary) }
  }
}

.total { text-align: end }

.sparkline {
  display: block;

  polygon { fill: var(--mark); opacity: 0.2 }
  polyline { fill: none; stroke: var(--mark); stroke-width: 2; stroke-linejoin: round }
}
