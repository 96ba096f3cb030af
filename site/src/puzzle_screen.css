h1 { overflow-wrap: anywhere; }
.row { margin: 0; }
