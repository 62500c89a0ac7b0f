.change { width: 64rem; max-width: calc(100vw - 1.5rem); padding: 0; overflow: hidden }

form {
  display: grid;
  grid-template: minmax(0, 1fr) auto / minmax(0, 1.15fr) minmax(0, 1fr);
  gap: 0;
  max-width: none;
  height: min(32rem, 100dvh - 4rem);
  margin: 0;
}
form.tall { height: min(52rem, 100dvh - 4rem) }

.fields, aside { display: flex; flex-direction: column; gap: 0.9rem; padding: 1.5rem; overflow-y: auto }
.fields > :global(*), aside > :global(*) { flex: none; margin: 0 }
aside { background: var(--muted) }
aside h3 { color: var(--muted-foreground); font-size: 0.75rem; letter-spacing: 0.06em; text-transform: uppercase }
footer { grid-column: 1 / -1; justify-content: end; margin: 0; padding: 0.75rem 1.5rem; border-top: 1px solid var(--border) }

.blocked { padding: 1.5rem 1rem; border: 1px dashed var(--input); border-radius: var(--radius); text-align: center }
.gist { display: none }
.wanting { align-self: center; margin: 0; color: var(--muted-foreground) }

@media (max-width: 50rem) {
  form, form.tall { display: block; height: auto; max-height: calc(100dvh - 4rem); overflow-y: auto }
  .fields, aside { padding: 1rem }
  .gist { display: block; flex: 1 0 100%; margin: 0; font-weight: 600; text-align: center }
  .wanting { flex: 1 0 100%; text-align: center }
  footer { flex-wrap: wrap; position: sticky; bottom: 0; background: var(--popover) }
}

/* A press here leaves a field, which may enable the button, and then the release would click it. */
button:disabled { pointer-events: none }
