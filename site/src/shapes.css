.shapes {
  display: grid;
  grid-template-columns: repeat(auto-fill, minmax(10rem, 1fr));
  gap: 0 0.5rem;
  margin: 0;
  padding: 0;
  list-style: none;
}
li {
  --tone: var(--glow);
  display: flex;
  align-items: center;
  gap: 0.6rem;
  margin: 0;
  padding: clamp(0.1rem, 2dvh - 0.65rem, 0.4rem) 0.5rem;
  border-radius: var(--radius);
  transition: background-color 0.3s;
}
li.current {
  --tone: var(--seat);
  background-color: color-mix(in srgb, var(--seat) 14%, transparent);
}
li.clash { --tone: var(--clash) }

svg { flex: none; width: clamp(1.9rem, 5.2dvh, 2.8rem) }
circle { fill: #ffffff50 }
polygon, polyline { fill: none; stroke: var(--tone); stroke-width: 3.5; stroke-linejoin: round }
.pair { stroke-width: 12; stroke-linecap: round }
polygon { fill: var(--tone); fill-opacity: 0.16 }

b { display: block; font: 1rem/1.15 var(--font-heading) }
small {
  display: block;
  color: var(--dim);
  font-size: 0.72rem;
  line-height: 1.2;
  white-space: nowrap;
}
.worth { margin-inline-start: auto; color: var(--tone); font-size: 0.9rem; font-weight: 600 }
