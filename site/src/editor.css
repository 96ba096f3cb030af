/* These get a line of their own above the buttons, and may quote a title that has no spaces. */
.costs { flex: 1 1 100%; min-width: 0; overflow-wrap: anywhere; }
.costs:empty { display: none; }
.costs p { margin: 0 0 0.4rem; padding-inline-start: 0.6rem; border-inline-start: 3px solid var(--ruby); }
