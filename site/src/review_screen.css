.queue { display: grid; grid-template-columns: repeat(auto-fill, minmax(min(100%, 26rem), 1fr)); gap: 1rem; padding: 0; list-style: none }
.queue > li { display: flex; flex-direction: column; gap: .75rem; margin: 0 }
.queue > li > footer { margin-top: auto }
.queue p { margin-block: .25rem 0 }
