.welcome { display: grid; align-content: center; min-height: 92dvh; max-width: 62rem }
.welcome .halves { align-items: center }

.name { display: flex; align-items: center; gap: 0.5rem; color: var(--primary-text); font-weight: 700 }
.pitch { font-size: clamp(1.7rem, 4vw, 2.5rem); font-weight: 700; letter-spacing: -0.02em; line-height: 1.1 }

.picture { display: grid; grid-template-columns: 5rem repeat(10, 1fr); gap: 3px; align-items: center }
.picture b { font-size: 0.8rem }
.picture span { aspect-ratio: 1; border-radius: 5px; background: var(--cover-several) }
.picture .one { background: var(--cover-one) }
.picture .nobody { background: var(--cover-nobody) }
