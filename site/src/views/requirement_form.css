.members { display: grid; gap: 0.35rem; }
.members > label { margin: 0; }
