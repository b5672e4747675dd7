.limits { width: 46rem }

.fields {
  display: grid;
  grid-template-columns: repeat(auto-fit, minmax(min(12rem, 100%), 1fr));
  align-items: start;
  gap: 1rem;
}

footer .ghost { margin-inline-end: auto }
