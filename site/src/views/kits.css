.worth { margin: 0 0 0 auto; }
.worth b { font-size: 1.25rem; }
