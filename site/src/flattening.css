label { display: flex; flex-wrap: wrap; gap: 0.25rem 0.6rem; align-items: center }
select { width: 7.5rem }

@media print { label { display: none } }
