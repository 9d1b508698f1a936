.register {
  display: grid;
  overflow: hidden;
  border-radius: 4px 14px 14px 4px;
  background: linear-gradient(90deg, #0000 1.9rem, #e8a39c 0 calc(1.9rem + 1px), #0000 0) var(--paper);
  box-shadow: -5px 0 #a82f42, 0 12px 32px #0007;
  color: var(--ink);
}

header { display: flex; align-items: center; justify-content: space-between; padding: 0.5rem 0.7rem 0.5rem 2.4rem }
h2 { margin: 0; font: italic 700 1.35rem var(--font-heading); color: inherit }
.attendance { margin: 0; font-size: 0.85rem }

button {
  display: grid;
  grid-template-columns: 1.9rem 1fr auto;
  align-content: center;
  align-items: baseline;
  gap: 0 0.5rem;
  padding: 0.25rem 0.6rem 0.25rem 0;
  border-top: 1px solid #b9cfe6;
  border-radius: 0;
  color: inherit;
  line-height: 1.25;
  text-align: start;
  outline-offset: -3px;
  outline-color: var(--ink);
  cursor: pointer;
}

button:hover { background: #ffd45e30 }
button[aria-current="true"] { background: #ffd45e70 }

.numeral { color: #a82f42; font: 700 1rem var(--font-heading); text-align: center }
.title { font-size: 0.85rem; font-weight: 700 }
.stars { color: #a99f8e; font-size: 0.9rem }
.stars b { color: #d98a00 }

.names { grid-column: 2 / -1; display: flex; flex-wrap: wrap; gap: 0 0.5rem }
.name { display: flex; align-items: center; font: italic 0.95rem/1.25 var(--font-heading); color: #6f6678 }
.name.present { color: #1c6e44; font-weight: 700 }
.half-played { align-self: center; margin-left: auto; font-size: 0.72rem; color: #a82f42 }
.tick { display: flex; animation: tick 0.5s cubic-bezier(0.3, 1.6, 0.6, 1) }

@keyframes tick { from { scale: 4; opacity: 0 } }
