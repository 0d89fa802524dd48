.weighing { display: grid; grid-template-columns: minmax(0, 2fr) minmax(0, 3fr); gap: 1rem }
.rate { display: grid; gap: 0.25rem; padding-top: 0.25rem }

.rate label {
  display: flex;
  align-items: center;
  justify-content: space-between;
  gap: 1rem;
  font-weight: 600;
}

.rate .input { width: 6rem; padding-inline-start: 0.65rem; font-weight: 400 }
.rate input { width: 100%; min-width: 0 }

@media (width < 52rem) {
  .weighing { grid-template-columns: minmax(0, 1fr) }
}
