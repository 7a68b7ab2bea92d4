.pick-bar {
  display: flex;
  flex-wrap: wrap;
  align-items: center;
  gap: 0.5rem;
  position: sticky;
  bottom: 0.75rem;
  z-index: 2;
  margin-top: 0.75rem;
  padding: 0.6rem 1rem;
  border-radius: var(--radius);
  color: #fff;
  background: #162a45;
  box-shadow: 0 4px 18px #0005;
}

p { display: flex; flex: 1 1 20rem; flex-wrap: wrap; gap: 0 1.25rem }
.muted { color: #c9d6e8 }
button { color: #fff; background: #ffffff24 }
button.ghost { background: none }
button:enabled:hover { background: #ffffff3d }
button.primary, button.primary:enabled:hover { color: #162a45; background: #fff; font-weight: 600 }

@media (max-width: 30rem) {
  .pick-bar, button { padding-inline: 0.55rem }
}
