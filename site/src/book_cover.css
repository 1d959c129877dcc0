.cover {
  display: grid;
  align-content: start;
  aspect-ratio: 3 / 4;
  padding: 26% 11% 10% 17%;
  border-radius: 3px 10px 10px 3px;
  background:
    linear-gradient(90deg, #0005, #fff2 3%, #0003 7%, #fff1 8%, transparent 10%),
    repeating-linear-gradient(0deg, #fff1 0 1px, transparent 1px 3px),
    repeating-linear-gradient(90deg, #0001 0 1px, transparent 1px 3px),
    var(--cloth);
  box-shadow: 2px 3px 0 #e9dfcc, 3px 4px 0 var(--cloth), 4px 10px 18px #0004;
}

.plate {
  display: grid;
  gap: .5rem;
  padding: 1rem .75rem;
  background: #fbf5e6;
  color: #3a2d26;
  outline: 1px solid #b89b5e;
  outline-offset: -5px;
  font-family: var(--font-heading);
  text-align: center;
  overflow-wrap: anywhere;
}

.plate strong { display: -webkit-box; -webkit-box-orient: vertical; -webkit-line-clamp: 4; overflow: hidden; font-size: 1.2rem; line-height: 1.2 }
.plate small { color: #6b5a4c; font-style: italic }
