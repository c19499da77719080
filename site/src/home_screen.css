.meetings { display: grid; grid-template-columns: repeat(auto-fill, minmax(min(22rem, 100%), 1fr)); gap: 1rem }
.empty { max-width: none }

.meeting { position: relative; align-content: start; --gap: 0.55rem }
.meeting > p { margin: 0 }
.meeting:hover { border-color: var(--primary) }
.date { font-weight: 600; color: var(--primary-text) }
h2 { font: 600 1.3rem / 1.25 var(--font-heading) }
h2 > a { color: inherit; text-decoration: none }

/* The title's link covers the whole card. */
h2 > a::after { content: ""; position: absolute; inset: 0 }

.mine { display: grid; gap: 0.3rem; margin: 0; padding: 0.7rem 0 0; border-top: 1px solid var(--border); list-style: none }
.mine > li { display: flex; justify-content: space-between; gap: 1rem; margin: 0 }
.outcome { flex: none; max-width: 60%; text-align: end; text-wrap: balance }
