.editor-title { display: flex; flex-wrap: nowrap; align-items: center; justify-content: start; gap: 0.8rem }
footer { display: flex; justify-content: end; gap: 0.5rem }
.delete { margin-inline-end: auto }
