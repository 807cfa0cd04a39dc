# globe
Regions on a sphere, bounded by great-circle edges. SPEC.md says what the package is for.
