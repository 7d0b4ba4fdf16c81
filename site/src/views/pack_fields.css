.pack { width: 8rem; }
