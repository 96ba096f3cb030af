.coverable { position: relative; }
.shown { position: absolute; inset: 0; display: grid; align-items: center; overflow-y: auto; background: var(--panel); }
p { margin: 0; }
.success { display: flex; align-items: center; gap: 0.4rem; font-weight: 600; }
span { word-break: break-all; user-select: all; }
