.hat-name { color: var(--hat-text); font-weight: 700 }
