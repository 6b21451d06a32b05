.masthead { display: flex; flex-wrap: wrap; align-items: center; gap: .2rem .8rem }
h1 { margin-inline-end: auto; font-size: clamp(1.3rem, 2vw, 1.6rem); font-style: italic; letter-spacing: 0 }
p { font-weight: 700; white-space: nowrap }

.purse::before { content: ""; display: inline-block; width: .85em; height: .85em; margin-inline-end: .35em; border-radius: 50%; background: radial-gradient(circle at 35% 30%, #fff, #d9d2e6 55%, #8f86a8); box-shadow: 0 0 0 1px #8f86a8; vertical-align: -.08em }
.tools { display: flex; align-items: center; gap: .15rem }
