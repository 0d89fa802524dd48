.stepper {
  display: inline-flex;
  align-items: center;
  border-radius: 99px;
  background: color-mix(in srgb, var(--side) 14%, transparent);
  color: var(--side);
}

.stepper.zero {
  background: none;
  box-shadow: inset 0 0 0 1px var(--border);
  color: var(--muted-foreground);
}

.stepper button {
  display: grid;
  place-items: center;
  width: 1.9rem;
  height: 2rem;
  min-height: 0;
  padding: 0;
  border-radius: 99px;
  color: inherit;
}

.stepper button:hover:enabled { background: color-mix(in srgb, var(--side) 20%, transparent) }
.stepper button:disabled { opacity: 0.3 }

.stepper input {
  width: 1.9rem;
  min-width: 0;
  min-height: 0;
  padding: 0.2rem 0;
  border: 0;
  background: none;
  box-shadow: none;
  color: inherit;
  font-size: 1rem;
  font-weight: 700;
  text-align: center;
}

.zero input { font-weight: 400 }
