ul { display: grid; gap: 0.4rem; margin: 0; padding: 0 }
li, form { display: flex; flex-direction: row; gap: 0.4rem; margin: 0 }
input { width: 100%; min-width: 0 }
button { flex: none }
