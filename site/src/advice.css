.next-test { --gap: 0.75rem }
.suggestion { display: flex; gap: 0.8rem; align-items: center }
.suggestion .symbol { flex: none; width: 3.2rem; height: 3.2rem; border: 0; border-radius: 0.45rem; background: var(--primary); color: var(--primary-foreground); font-size: 1.3rem }
.suggestion strong { display: block; font-size: 1.05rem }
.sides { display: grid; grid-template-columns: repeat(2, minmax(0, 1fr)); gap: 0.75rem }
.sides > div + div { padding-inline-start: 0.75rem; border-inline-start: 1px solid var(--border) }
.daubs { display: grid; gap: 0.15rem; margin: 0.2rem 0 0; padding: 0; font-size: 0.8rem; list-style: none; overflow-wrap: anywhere }
.daubs > li { display: flex; margin: 0 }
.runners-up { display: flex; flex-wrap: wrap; gap: 0.4rem 0.6rem; align-items: center; margin: 0; padding: 0.75rem 0 0; border-block-start: 1px solid var(--border); list-style: none }
.runners-up li { display: flex; gap: 0.3rem; align-items: center; margin: 0 }
