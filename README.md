# repeating

Infinite sets of integers that repeat, such as every third number after ten. SPEC.md describes the package.
