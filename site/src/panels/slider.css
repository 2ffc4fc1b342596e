.slider {
  display: grid;
  grid-template-columns: var(--label-width, 8rem) 1fr 5.6rem;
  align-items: center;
  gap: 0.5rem;
  margin: 0;
  padding: 0.3rem 0;
  font-size: 0.92rem;
  font-weight: 400;
}

.slider > * { grid-column: auto; }
.slider input { width: 100%; min-width: 0; margin: 0; }
.reading { font-weight: 600; text-align: right; }
