.editor { width: 50rem; max-width: calc(100vw - 1.5rem); }
form { max-width: none; }
h2 { margin: 0; }
.delete { margin-inline-end: auto; }
