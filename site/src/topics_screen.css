.topics { max-width: 42rem }
.title { flex: 1; font-weight: 500 }
