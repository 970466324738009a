<style>
  body { font: 1.25rem/1.5 system-ui, sans-serif; color: #1a1a1a; background: #fff;
         max-width: 56rem; margin: 2rem auto; padding: 0 1rem; }
  figure { margin: 0; flex: 1 1 20rem; }
  figcaption { font-weight: bold; text-align: center; }
  .pair { display: flex; flex-wrap: wrap; gap: 1rem; }
  svg.map { display: block; width: 100%; max-width: 42rem; margin: auto; }
  svg.swatch { width: 1.2em; height: 1.2em; vertical-align: middle; border: 1px solid #767676; }
  ul { list-style: none; padding: 0; }
  table { border-collapse: collapse; }
  th, td { padding: 0.2rem 0.8rem; text-align: right; border-bottom: 1px solid #ccc; }
  th:first-child, td:first-child { text-align: left; }
</style>
