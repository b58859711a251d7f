ol { display: grid; gap: 0.5rem; margin: 0; padding: 0 }
li { display: flex; align-items: center; gap: 0.6rem; margin: 0 }
button { width: 15rem; justify-content: start }
