.classes { display: grid; grid-template-columns: repeat(auto-fill, minmax(min(100%, 19rem), 1fr)); gap: 1rem }
.card { --gap: .6rem; align-content: start }
.card header { margin: 0 }
progress { width: 100% }
