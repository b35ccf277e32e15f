.wrap { min-height: 2.5rem; font-size: 1rem }

p { margin-top: 0.5rem }
.notice { min-height: 1.4rem }

.address {
  padding: 0.6rem 0.8rem;
  border: 1px dashed #a8966f;
  border-radius: var(--radius);
  font-family: ui-monospace, monospace;
  overflow-wrap: anywhere;
  user-select: all;
}
