.posting { display: flex; flex-wrap: wrap; align-items: center; justify-content: center; gap: 0.5rem }
.posting label { display: flex; align-items: center; gap: 0.5rem }
.posting select { width: auto }
.posting small { flex-basis: 100%; text-align: center }
