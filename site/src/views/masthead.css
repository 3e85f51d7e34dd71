.masthead { display: flex; align-items: center; gap: 0.4rem; padding: 0.6rem 1rem; }
h1 { margin: 0 auto 0 0; font-size: 1.5rem; font-weight: 500; letter-spacing: 0; }

@media (max-width: 44rem) {
  .masthead { gap: 0.15rem; padding: 0.4rem 0.5rem 0.2rem; }
  h1 { max-width: 7rem; font-size: 1.05rem; line-height: 1.05; }
  button { width: 2.3rem; min-width: 0; padding-inline: 0; }
  button :global(svg) { margin: 0; }

  /* The words are still there for a screen reader. */
  .word { position: absolute; width: 1px; height: 1px; overflow: hidden; clip-path: inset(50%); }
}

/* The buttons give the title room for two words a line. */
@media (width < 22.5rem) {
  .masthead { gap: 0.1rem; }
  h1 { font-size: 0.95rem; }
  button { width: 2rem; }
}
