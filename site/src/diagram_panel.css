#diagram { scroll-margin-top: 4.5rem }
#diagram-top { scroll-margin-top: 5.5rem }
header { flex-wrap: wrap; min-height: 1.875rem }
h2 { flex: 1 1 16rem }
.previewing { border-color: var(--warning-mark); box-shadow: 0 0 0 1px var(--warning-mark) }

.key {
  display: flex;
  flex-wrap: wrap;
  gap: 0.25rem 1.25rem;
  padding: 0;
  color: var(--muted-foreground);
  font-size: 0.8125rem;
}
.key li { display: flex; gap: 0.5rem; align-items: center; margin: 0 }
.key li::before { content: ""; width: 1.5rem; border-top: var(--line) }
.on { --line: 3px solid var(--success-mark) }
.off { --line: 1.5px dashed var(--input) }
.gained { --line: 4px solid var(--warning-mark) }
.lost { --line: 3px dashed var(--destructive) }
