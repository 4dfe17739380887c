.story { display: grid; gap: 8px; padding-top: 10px; border-top: 1px solid var(--border) }
.row { justify-content: space-between }
select { width: auto }
p { margin: 0; font-size: 0.9rem }
.told { min-height: 4.4em; overflow-wrap: anywhere }

.hairs {
  display: flex;
  gap: 3px;
  align-items: end;
  height: 62px;
  padding: 8px 10px 0;
  border-bottom: 7px solid #dfa79c;
  border-radius: 8px;
  background: var(--backcloth);
}

/* A hair stands on the pink of her skin. One that has been shed is drawn short. */
.hair {
  flex: 0 1 22px;
  min-width: 0;
  min-height: 0;
  height: 100%;
  padding: 0;
  overflow: hidden;
  border-radius: 50% 50% 0 0 / 90% 90% 0 0;
}

.hair.shed { height: 48% }
.hair[aria-pressed="true"] { outline: 2px solid #ffd45e; outline-offset: 1px }
.hair :global(.swatch) { width: 100% }
