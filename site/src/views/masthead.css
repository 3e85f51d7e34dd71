.masthead { display: flex; align-items: center; gap: 0.4rem; padding: 0.6rem 1rem; }
h1 { margin: 0 auto 0 0; font-size: 1.5rem; font-weight: 500; letter-spacing: 0; }
