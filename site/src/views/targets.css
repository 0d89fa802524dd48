.hospitals {
  display: grid;
  grid-template-columns: repeat(auto-fit, minmax(min(100%, 24rem), 1fr));
  gap: 0.75rem 2.5rem;
}

.target { display: flex; flex-wrap: wrap; align-items: center; gap: 0.25rem 0.75rem }
.target label { display: flex; align-items: center; gap: 0.75rem; font-weight: 600 }
.target .input { flex: none; width: 5.5rem; padding-inline-end: 0.65rem; font-weight: 400 }
.target input { width: 100%; min-width: 0 }
.reaches { font-weight: 600 }
.targets-cost { margin: 0 }
