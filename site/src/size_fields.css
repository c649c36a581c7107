/* They stop short of the corner where a refusal is shown. */
.size-fields { display: grid; grid-template-columns: repeat(4, minmax(0, 1fr)); align-items: end; gap: 0.5rem; max-width: 32.5rem }
.size-fields label { gap: 0.15rem; font-size: 0.8rem }
.size-fields input { width: 100%; min-width: 0 }

@media (max-width: 44rem) {
  .size-fields { grid-template-columns: repeat(2, minmax(0, 1fr)) }
}
