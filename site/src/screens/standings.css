.flock-name { padding-inline-start: 0.6rem; border-inline-start: 4px solid var(--tone); font-weight: 600 }
