.review { width: min(52rem, 100vw - 2rem); max-width: none; }
.review header { display: flex; flex-wrap: nowrap; gap: 0.75rem; justify-content: space-between; align-items: start; }
.review-body { display: grid; grid-template-columns: repeat(auto-fit, minmax(min(17rem, 100%), 1fr)); gap: 1.5rem; align-items: center; }

/* The honeycomb needs a darker ground than a dialog has. */
.review-picture { padding: 0.5rem; border-radius: 0.7rem; background: #0a0e20; }
