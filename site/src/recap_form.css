.roomy { width: 42rem }

fieldset { gap: .4rem; padding: 0; border: 0 }
.places { display: flex; flex-flow: row wrap }
.ticks { display: grid; grid-template-columns: repeat(auto-fill, minmax(12rem, 1fr)) }
.ticks > :global(small) { grid-column: 1 / -1 }
.who { display: grid; line-height: 1.3 }

fieldset label {
  position: relative;
  display: flex;
  align-items: center;
  gap: .45rem;
  width: auto;
  padding: .35rem .65rem;
  border: 1px solid var(--border);
  border-radius: var(--radius);
  font-weight: 400;
  cursor: pointer;
}
fieldset input { margin: 0 }
fieldset label:has(:checked) { border-color: var(--primary); background: var(--basil-wash) }
.places label:has(:focus-visible) { outline: 2px solid var(--ring); outline-offset: 2px }
