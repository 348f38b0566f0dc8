.disputes { grid-column: 1 / -1; }
