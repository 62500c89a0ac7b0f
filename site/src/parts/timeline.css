.timeline { padding: 0 0 0 1.25rem; overflow: hidden; border-radius: 0.75rem; background: var(--night-sky); color: #eef0ff }
.lane { display: grid; grid-template: "job buttons track" / 13rem 8rem 1fr }
.buttons { display: flex; grid-area: buttons; align-items: center }
.buttons button { padding-inline: 0.5rem; color: #c5caf2; font-size: 0.75rem }
.job { display: grid; align-content: center; padding-block: 0.35rem; line-height: 1.3; overflow-wrap: anywhere }
.lane:last-child .job { padding-block-end: 1rem }
.lane:last-child .track > * { margin-block-start: -0.33rem }
.job :global(svg) { margin-inline-start: 0.35rem; color: var(--kind) }
small { color: #aab0dc; font-size: 0.75rem; font-variant-numeric: tabular-nums }
em { color: var(--moonlight); font-style: normal }

/* The sky darkens at the line that marks midnight. */
.track {
  position: relative;
  grid-area: track;
  background: linear-gradient(
    to right,
    transparent,
    #ffffff14 calc(var(--midnight) - 1px),
    var(--moonlight) 0 var(--midnight),
    #00000055 0,
    transparent
  );
}
.scale .track { height: 3.75rem }
.scale b { position: absolute; top: 0.75rem; right: calc(100% - var(--midnight) + 0.6rem); font-size: 0.8rem; white-space: nowrap }
.scale .morning { right: auto; left: calc(var(--midnight) + 0.6rem) }
.scale .morning span { color: #aab0dc; font-weight: 400 }
.scale small { position: absolute; bottom: 0.25rem; padding-inline-start: 0.3rem; border-inline-start: 1px solid #ffffff44 }

.bar { position: absolute; top: 50%; min-width: 4px; height: 1.1rem; border-radius: 4px; background: var(--kind, #6672b8); translate: 0 -50% }
.bar.excepted { background-image: repeating-linear-gradient(135deg, transparent 0 3px, #ffffffaa 3px 5px) }
.taken .bar { border: 1px dashed #aab0dc; background: none }
.output { position: absolute; top: 50%; left: calc(var(--end) + 0.5rem); right: 0.5rem; overflow: hidden; color: #aab0dc; font-size: 0.75rem; text-overflow: ellipsis; white-space: nowrap; translate: 0 -50% }
.output.before { left: 0; right: calc(100% - var(--start) + 0.5rem); text-align: end }

@media (max-width: 40rem) {
  .timeline { padding-inline-start: 0.75rem }
  .lane { grid-template: "job track" "buttons track" / 8.5rem 1fr; font-size: 0.8rem }
  .lane.run .job { padding-block-end: 0 }
  .buttons { margin-inline-start: -0.5rem }
  .scale small { padding-inline-start: 1px; font-size: 0.6rem }
}
