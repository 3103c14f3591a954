.prompt {
  display: flex;
  align-items: start;
  justify-content: space-between;
  gap: 0.8rem;
  min-height: 5.4rem;
  padding: 0.5rem 0.7rem 0;
}
p { margin: 0 }
.instruction { color: var(--seat); font: 1.2rem/1.3 var(--font-heading) }
.news { margin-top: 0.2rem; color: var(--dim); font-size: 0.9rem; line-height: 1.4 }
button { flex: none; min-height: 2.6rem; background: var(--seat); color: var(--night) }

@media (max-width: 760px) {
  .prompt { padding-top: 0.2rem }
  .instruction { font-size: 1.05rem }
  .news { font-size: 0.82rem }
}

@media (orientation: landscape) and (max-width: 1000px) and (max-height: 480px) {
  .prompt { gap: 0.5rem; min-height: 0; padding: 0.25rem 0.35rem 0 }
  .instruction { font-size: 0.95rem; line-height: 1.2 }
  .news { margin-top: 0.1rem; font-size: 0.75rem; line-height: 1.25 }
}
