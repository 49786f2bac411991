.sharing { align-items: center; }
label { display: flex; align-items: center; gap: 0.4rem; }
select { width: auto; }
