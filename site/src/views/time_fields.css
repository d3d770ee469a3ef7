.times { display: grid; grid-template-columns: repeat(auto-fit, minmax(10rem, 1fr)); gap: 0.6rem }
.time { display: grid; grid-template-columns: minmax(0, 1fr) auto; align-items: end; gap: 0.15rem }
.time button { margin-bottom: 0.15rem }
