.flag {
  position: sticky;
  bottom: 0.5rem;
  z-index: 4;
  display: flex;
  flex-wrap: wrap;
  align-items: center;
  gap: 0.5rem 0.75rem;
  margin: 0.5rem;
  padding: 0.7rem 1rem;
  border: 1px solid var(--destructive);
  border-radius: 0.7rem;
  background: var(--destructive-soft);
  color: var(--destructive);
  box-shadow: 0 0.25rem 1rem #0003;
}
p { flex: 1 1 14rem; margin: 0; overflow-wrap: anywhere; }
span { display: block; color: var(--foreground); font-size: 0.875rem; }
