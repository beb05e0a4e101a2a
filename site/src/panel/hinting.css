.hinting { display: flex; align-items: center; gap: 0.8rem; min-height: 3.75rem; margin-top: 0.6rem; padding-top: 0.7rem; border-top: 1px solid var(--edge) }
button { flex: none }
p { margin: 0; color: var(--advice) }
