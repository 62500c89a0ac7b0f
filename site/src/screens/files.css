.readers { display: block; padding-block: 0.35rem; white-space: pre-line }
