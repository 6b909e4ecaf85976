.countdown { display: grid; margin: 0; white-space: nowrap }
strong { font-weight: 600; line-height: 1.1; letter-spacing: -0.02em }
small { color: var(--muted-foreground); font-size: 0.82rem; line-height: 1.5 }
.over, .over small { color: var(--late) }
