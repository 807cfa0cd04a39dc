// The distances that several modules have to agree on, and how they lead to README.md's limits.
// They are in radians, unless a name says otherwise.

// When two regions are compared or combined, a vertex that's this close to the other's edge counts
// as on it.
internal const tolerance = 1e-11

// A vertex is crowded if an edge of its own border misses it by no more than this. The tolerance
// could then confuse the two. README.md's "fine detail" is a wider limit of 1e-9, which leaves room
// for this one and which no code looks for.
internal const crowd_radius = 5.0 * tolerance

// A search finds every edge that's this close to its arc. No caller may rely on it for more.
internal const search_radius = crowd_radius

// A hairline lies between two edges that are within the tolerance of each other at both ends. In
// its middle, it can be as wide as `tolerance / cos(length / 2)`. A relation ignores one that's up
// to this wide, since all of it is then within README.md's 1e-10 of one edge or the other.
internal const widest_hairline = 1.5e-10

// The same limit as a length, for the calls that combine regions. It comes to 172 degrees, which
// leaves room above the 170 that README.md promises.
internal const longest_hairline_degrees =
  (2.0 * (tolerance / widest_hairline).acos()).to_degrees().floor()
