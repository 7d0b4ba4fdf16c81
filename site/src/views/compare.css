header hgroup { min-width: 14rem; }
.edits { margin: 0; padding-left: 1.2rem; }
