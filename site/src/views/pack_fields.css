.pack { width: 7.25rem; }
