.help { width: min(38rem, 94vw); max-width: none; line-height: 1.45; }
ol { padding-inline-start: 1.3rem; }

.keys { display: block; columns: 13rem; }
