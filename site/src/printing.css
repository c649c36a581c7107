.steps { margin: 0; padding-inline-start: 1.25rem; color: var(--muted-foreground); font-size: 0.9rem }
.steps li + li { margin-top: 0.3rem }

.papers { display: flex; flex-flow: row wrap; gap: 0.25rem 1.1rem }
