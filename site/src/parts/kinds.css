.kind-badge {
  display: inline-flex;
  align-items: center;
  gap: 0.3rem;
  padding: 0.1rem 0.55rem 0.1rem 0.4rem;
  border-radius: 1rem;
  background: color-mix(in srgb, var(--kind) 12%, transparent);
  color: var(--kind);
  font-size: 0.8rem;
  font-weight: 600;
  vertical-align: middle;
  white-space: nowrap;
}
