.session-buttons { display: flex; flex-wrap: wrap; align-items: center; gap: 0.2rem; }
label { margin-inline-end: 0.7rem; }
