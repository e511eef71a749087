.sample-banner { display: flex; flex-wrap: wrap; align-items: center; justify-content: space-between; gap: 0.5rem 1rem; padding: 0.5rem 0.6rem 0.5rem 1rem; border: 1px dashed var(--input); border-radius: var(--radius); font-size: 0.875rem }
.sample-banner p { margin: 0 }

select { width: auto; max-width: 11rem; text-overflow: ellipsis }
