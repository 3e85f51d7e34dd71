.chalk-box { display: grid; grid-template-columns: auto 1fr auto; align-items: center; gap: 0.2rem 0.5rem; }
button { padding-inline: 0.55rem; }
p { margin: 0; font-size: 0.85rem; line-height: 1.15; }
.refusal { grid-column: 1 / -1; color: #ffb4a6; font-size: 0.8rem; }
