.best { display: flex; flex-wrap: wrap; justify-content: center; align-items: center; gap: 0.3rem 0.7rem }
p { margin: 0; font-size: 1rem; text-align: center }
