.masthead { display: flex; align-items: center; gap: 0.5rem }
.masthead h1 { margin: 0; font-size: 1.6rem }
.masthead p { margin: 0.3rem 0 0 0.5rem }
.masthead .tools { display: flex; gap: 0.25rem; margin-inline-start: auto }
