/* It's laid out even while it's hidden, so that it can be measured. */
.copy {
  position: fixed;
  margin: 0;
  padding: 0.4rem 0.7rem;
  border: 1px solid var(--false);
  border-radius: var(--radius);
  background: var(--worry);
  box-shadow: 0 2px 12px -4px rgb(0 0 0 / 0.45);
  font-size: 0.93rem;
  line-height: 1.3;
}

.copy:not(.shown) { visibility: hidden }
