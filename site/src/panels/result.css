.result { background: var(--paper); color: var(--ink) }
h2 { margin: 0.4rem 0; font: italic 700 2rem var(--font-heading); text-align: center }

.photograph { display: flex; flex-wrap: wrap; justify-content: center }
.photograph svg { width: min(4.5rem, 20%); overflow: visible }
.photograph.crowded svg { width: 11% }

ul { width: fit-content; margin: 0 auto 1.2rem; padding: 0; list-style: none; font-size: 1rem }
.star { display: inline-block; width: 2rem; font-size: 1.5rem; line-height: 1.2; color: #a99f8e }
.earned .star { color: #e59a00; animation: award 0.4s 0.1s backwards cubic-bezier(0.3, 1.8, 0.6, 1) }
.earned:nth-child(2) .star { animation-delay: 0.35s }
.earned:nth-child(3) .star { animation-delay: 0.6s }

.choices { display: flex; flex-wrap: wrap; justify-content: center; gap: 0.5rem }

@keyframes award { from { scale: 0 } }
