.board { display: grid; grid-template-columns: minmax(0, 1fr) 20rem; gap: 1.5rem; align-items: start }

@media (max-width: 58rem), print { .board { grid-template-columns: minmax(0, 1fr) } }
.unsaved { display: contents }
