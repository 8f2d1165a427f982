.timeline { align-items: center; gap: 6px 12px; padding: 6px 18px }
.timeline input { width: 14rem }
.timeline b { font: 700 1.2rem var(--font-heading) }

.verdict h2 { margin: 0 0 4px; font-size: 2rem; outline: none }

.rings { margin: 0; padding: 0 }
.rings li { display: flex; align-items: center; gap: 8px; margin: 0; padding: 5px 0; border-top: 1px solid var(--rule); transition: opacity 0.4s }
.rings b { display: grid; place-items: center; width: 26px; height: 26px; border-radius: 50%; background: var(--tint) }
.rings i { font: italic 700 1.15rem var(--font-heading) }
.rings span { margin-inline-start: auto }
.later { opacity: 0.35 }

.again { display: flex; flex-wrap: wrap; gap: 6px }
.again button { flex: 1 1 auto; padding-inline: 8px }
