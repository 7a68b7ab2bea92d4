.late {
  width: 100%;
  max-height: 8rem;
  margin-top: 0.3rem;
  padding: 0.5rem 0.75rem;
  overflow-y: auto;
  background: var(--pending-tint);
}
