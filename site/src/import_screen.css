.example { margin: 0; overflow-x: auto }
.preview h2, .alert { overflow-wrap: anywhere }
