.believed { color: #9fe0b5; }
.doubted { padding: 0.1rem 0.3rem; border-radius: 0.3rem; background: var(--alarm); color: white; }
