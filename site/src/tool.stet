// What the pointer can be used for on the map.

pub table Tool | label: Str       | hint: Str {
  square       | "Drop a square"  | "Click a tangled border to drop a fresh square there, or drag a magnet."
  pair         | "Trace two bobs" | "Point at the map to follow two neighbors from there."
}
