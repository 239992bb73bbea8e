.choices { display: grid; grid-template-columns: repeat(auto-fill, minmax(11rem, 1fr)); gap: 0.7rem 1rem; margin-block: 1.25rem }
footer { display: flex; gap: 1rem; align-items: center; justify-content: space-between }
