.best { display: grid; flex: none; justify-items: center; gap: 0.2rem; }
