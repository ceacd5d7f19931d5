.session-buttons { display: flex; flex-wrap: wrap; align-items: center; gap: 0.2rem; }
