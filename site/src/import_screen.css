.example { margin: 0; overflow-x: auto }
.preview h2, .alert { overflow-wrap: anywhere }
:global(.drop-zone) { padding-block: 1.5rem }
