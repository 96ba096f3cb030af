.board { overflow: hidden; }
.board[inert] { opacity: 0.7; }

footer {
  display: flex;
  flex-wrap: wrap;
  align-items: center;
  gap: 0.25rem 1rem;
  padding: 0.4rem 0.6rem 0.4rem 1rem;
  border-top: 1px solid var(--border);
}

/* There's always room for two lines, so the buttons stay put as the words change. */
.words { flex: 1 1 20rem; }
.commentary { display: flex; align-items: center; min-height: 2lh; margin: 0; }
.tools { display: flex; flex-wrap: wrap; justify-content: end; gap: 0.25rem; margin-inline-start: auto; }

/* A puzzle has five tools, which just fit across a phone. */
@media (width < 420px) {
  .tools { column-gap: 0; }
  .tools > :global(:not(.icon)) { gap: 0.3rem; padding-inline: 0.45rem; }
}
