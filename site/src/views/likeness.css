.likeness { display: grid; grid-template-columns: repeat(auto-fit, minmax(min(100%, 14rem), 1fr)); gap: 6px }
figure { margin: 0; overflow: hidden; border-radius: 8px; background: #3c5d5b }
figcaption { margin: 0; padding: 2px 4px 4px; color: #fff6e4; font: italic 1rem var(--font-heading); text-align: center }
