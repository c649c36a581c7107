.slider { display: grid; grid-template-columns: 4.25rem minmax(0, 1fr) 4.5rem; align-items: center; gap: 0.5rem }
.slider input { width: 100%; margin: 0 }
.slider span { text-align: end; font-size: 0.875rem }
