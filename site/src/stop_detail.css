aside { --gap: 0.5rem; scroll-margin-block: 5rem }
h3, p { margin: 0 }
b { font-variant-numeric: tabular-nums; white-space: nowrap }
.note { overflow-wrap: anywhere }
.row:empty { display: none }
