.notice { display: flex; align-items: center; gap: 0.35rem; font-weight: 600 }
