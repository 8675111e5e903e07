section { display: grid; padding: 0.875rem 0; border-top: 1px solid var(--border) }
h2 { margin-bottom: 0.375rem }
input[type="range"] { width: 100% }

.boats { display: flex; justify-content: space-between; margin: 0.25rem -0.5rem 0 }

.load { grid-template-columns: 1fr 9rem; align-items: center; row-gap: 0.375rem }
.load > :not(h2, .input) { grid-column: 1 / -1 }
.load .input input { text-align: end; min-width: 0 }

/* This lies under the weight's slider, and is hatched where she'd be swamped. */
.limit {
  height: 6px;
  margin: -0.25rem 8px 0.25rem;
  background: repeating-linear-gradient(-45deg, var(--alarm) 0 1.5px, transparent 1.5px 4px);
}

.limit div { height: 100%; background: color-mix(in srgb, var(--sea) 40%, var(--desk)) }

/* It keeps room for two lines, so that the sliders below don't jump when she goes under. */
.verdict { min-height: 2lh; color: var(--sea) }
.verdict.swamped { color: var(--alarm); font-weight: 600 }

/* A complaint about the typed weight takes the verdict's place, for the same reason. */
.load [role="alert"] { all: unset; grid-column: 1 / -1; order: 1; min-height: 2lh; color: var(--alarm) }
.load:has([role="alert"]) .verdict { display: none }

.lettering { grid-template-columns: auto minmax(0, 1fr); gap: 0.5rem 0.75rem; align-items: center }
.lettering .segmented { width: 100% }
.lettering button { flex: 1; padding-inline: 0.25rem }
