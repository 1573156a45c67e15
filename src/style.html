<style>
  body { font: 15px/1.45 system-ui, sans-serif; color: #1f2733; background: #fff;
         max-width: 960px; margin: 2em auto; padding: 0 1em;
         -webkit-print-color-adjust: exact; print-color-adjust: exact; }
  h1 { margin: 0; font-size: 2em; }
  h2 { margin: 1.6em 0 .5em; border-bottom: 2px solid #1f2733; }
  h3 { margin: 1.2em 0 0; }
  h2, h3 { break-after: avoid; }
  p { margin: .3em 0; }
  small, footer { color: #566070; }
  footer { margin-top: 2em; font-size: .85em; }
  svg { max-width: 100%; height: auto; vertical-align: middle; }
  table { width: 100%; border-collapse: collapse; margin-top: .4em; }
  tr, figure { break-inside: avoid; }
  th, td { text-align: left; padding: .25em .8em .25em 0; border-top: 1px solid #dde1e7; }
  th { width: 9em; font-weight: 600; }
  th + td { width: 46%; }
  td { font-variant-numeric: tabular-nums; }
  figure { margin: 1em 0; text-align: center; }
  .beside { display: flex; flex-wrap: wrap; align-items: center; gap: 1em 2em; }
  figcaption { flex: 1 12em; text-align: left; }
  ol { margin: .3em 0; }
  .key span { display: inline-block; margin-right: 1.2em; }
  .refused { color: #a32418; font-weight: 600; }
</style>
