.steps { margin: 0; padding-inline-start: 1.25rem; color: var(--muted-foreground); font-size: 0.9rem }
.steps li + li { margin-top: 0.3rem }

.papers { display: flex; flex-flow: row wrap; gap: 0.25rem 1.1rem }

.print-dialog { width: 40rem }
.plan { display: flex; flex-wrap: wrap; align-items: center; justify-content: center; gap: 1rem }
.plan > div { flex: 1 1 16rem }

/* Print has the focus, and would otherwise scroll the choices out of a small screen. */
.print-dialog footer { position: sticky; bottom: 0; background: var(--popover); box-shadow: 0 2rem var(--popover) }
