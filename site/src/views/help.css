.help { width: 38rem; }
.stack { --gap: 0.6rem; }
h2 { outline: none; }
h3 { margin-top: 0.4rem; font-size: 1.05rem; }
ol, ul { display: grid; gap: 0.3rem; margin: 0; padding-inline-start: 1.2rem; }
li { margin: 0; }
