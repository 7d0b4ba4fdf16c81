.kit :global(hgroup) { min-width: 7rem; }
.worth { margin: 0 0 0 auto; }
.worth b { font-size: 1.25rem; }

/* Long headings take two lines, so that every column fits on a laptop. */
.kit :global(thead button) { height: auto; text-align: inherit; white-space: normal; }
.kit :global(thead button *) { white-space: normal; }
