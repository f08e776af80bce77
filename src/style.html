<style>
  body { font: 16px/1.4 system-ui, sans-serif; max-width: 70rem; margin: 2rem auto; padding: 0 1rem }
  form { display: flex; flex-wrap: wrap; gap: 1rem; align-items: end; margin: 1rem 0 }
  label { display: grid; gap: 0.25rem }
  input, select, button { font: inherit }
  table { border-collapse: collapse; width: 100% }
  th, td { text-align: left; padding: 0.4rem 0.6rem; border-bottom: 1px solid #ccc }
</style>
