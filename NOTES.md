# Notes

## Open questions about the spec
- **When is an update stale?** The spec gives no age. We use more than 35 days, which is a monthly
  cycle and a few days' grace.
- **What is healthy?** The spec gives no thresholds. We call an index below 0.95 at risk, and one
  below 0.85 critical.
- **Is a forecast cost an amount that has to add up?** We take it to be one. Each package is forecast
  from its own cost index, and a parent's forecast is the sum. So it can differ from the parent's
  budget divided by the parent's index.

## Rules that must always hold
1. A package never earns more than its approved budget.
2. A parent's amounts equal the sum of its children's, to the halala.
3. A change that isn't approved by the report's date never alters the baseline.
4. A performance ratio comes from summed amounts, and is never an average of ratios.
5. A project with a stale update is never shown as healthy.
6. A forecast never costs less than has been spent, or finishes open work in the past.
7. A healthy total never hides an overrun: the report names it.
