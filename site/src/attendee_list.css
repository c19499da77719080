.attendees { display: grid; gap: 0.5rem; margin: 0; padding: 0; list-style: none }
li { display: flex; align-items: center; gap: 0.6rem; margin: 0 }
.name { flex: 1; min-width: 0 }
