.ranges { --gap: 0.4rem; margin-bottom: 0.25rem; padding-inline-start: 1.6rem; outline: 0 }
.ranges :global(.row) { --gap: 0.35rem }
.ranges :global(input[type=date]) { padding-inline: 0.4rem }
