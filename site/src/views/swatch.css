.swatch { display: block; flex: 1; height: 100% }
