/* On the narrowest phones, a run's name has to give way to its times. */
.delayed :global(table) { min-width: 0 !important }
.delayed :global(td) { overflow-wrap: anywhere }
