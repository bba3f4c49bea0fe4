.times { --column-width: 13rem; --gap: 1rem }
.stop { display: grid; flex: 1; grid-template-columns: 1fr 5.5rem auto; gap: 0.5rem; align-items: start; min-width: 0; padding-block: 0.35rem }
.stop > button { margin-top: 1.6rem }
