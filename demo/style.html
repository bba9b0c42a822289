<style>
  .crosstab { border-collapse: collapse; font-family: sans-serif; margin-bottom: 2em; }
  .crosstab caption { font-weight: bold; padding: 0.5em; text-align: left; }
  .crosstab th, .crosstab td { border: 1px solid #bbb; padding: 0.3em 0.8em; }
  .crosstab td { font-variant-numeric: tabular-nums; text-align: right; }
  .crosstab tbody th { text-align: left; vertical-align: top; }
  .crosstab .total { background: #eef2f7; font-weight: bold; }
</style>
