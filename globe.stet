// Regions on a sphere, bounded by great-circle edges.

pub module
