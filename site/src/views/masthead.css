.masthead { display: flex; gap: 0.5rem 1.5rem; justify-content: space-between; align-items: center; padding-block: 1.1rem; }
h1 { margin: 0; font-size: 2rem; line-height: 1.2; }
button { flex: none; }
