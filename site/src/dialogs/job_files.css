.limit { display: flex; flex-wrap: wrap; gap: 0.3rem 0.5rem; align-items: center; padding-inline-start: 0.75rem; border-inline-start: 3px solid var(--selected) }
.limit .file-name { flex-basis: 100% }
.limit select { width: auto }
.limit input { width: 3.5rem; text-align: end }
