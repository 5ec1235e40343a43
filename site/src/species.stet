// The kinds of microbe. They all pass light in the same way, and differ only in color. A flash's
// hue turns by `drift` degrees as it fades. `saturation` and `lightness` are those of an unlit
// thread. Some hues look darker than others, so these are chosen to stand out equally from the
// water.
pub table Species | label: Str | hue: Int | drift: F64 | saturation: Int | lightness: F64
    | swatch: Literal {
  lagoon | "Lagoon" | 176 | 50.0  | 60 | 26.0 | "hsl(176 100% 58%)"
  abyss  | "Abyss"  | 212 | 40.0  | 48 | 40.0 | "hsl(212 100% 64%)"
  orchid | "Orchid" | 284 | -55.0 | 36 | 44.0 | "hsl(284 100% 70%)"
  coral  | "Coral"  | 352 | -55.0 | 42 | 44.0 | "hsl(352 100% 68%)"
  amber  | "Amber"  | 38  | -40.0 | 62 | 32.0 | "hsl(38 100% 58%)"
  moss   | "Moss"   | 112 | 70.0  | 60 | 27.0 | "hsl(112 90% 62%)"
}
