// glibc's order for version strings. versions.c answers the port.

pub port Versions {
  // Returns true if strverscmp puts `a` before `b`.
  is_before(a: Str, b: Str) readonly -> Bool
    require not a.has(0), not b.has(0)  // C would stop reading at a zero byte.
}
