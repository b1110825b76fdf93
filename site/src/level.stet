// The sizes of puzzle. `slack` is how many more minutes there may be than a hiker needs, and
// `chatter` is the fewest remarks that each hiker makes.
pub table Level | label: Str | hikers: Size | planks: Size | niches: Size | slack: Size
    | chatter: Size {
  stroll   | "Stroll"   | 3 | 6 | 2 | 3 | 2
  scramble | "Scramble" | 4 | 7 | 3 | 4 | 1
  vertigo  | "Vertigo"  | 5 | 8 | 3 | 5 | 1
}
