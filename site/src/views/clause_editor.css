input { width: 5rem; text-align: end }
select { width: auto }
