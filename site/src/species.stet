// The kinds of microbe. They all pass light in the same way, and differ only in color.
pub table Species | label: Str | hue: Int | swatch: Literal {
  lagoon          | "Lagoon"   | 178      | "hsl(178 100% 58%)"
  abyss           | "Abyss"    | 216      | "hsl(216 100% 64%)"
  orchid          | "Orchid"   | 280      | "hsl(280 100% 70%)"
  coral           | "Coral"    | 342      | "hsl(342 100% 66%)"
  amber           | "Amber"    | 36       | "hsl(36 100% 58%)"
  moss            | "Moss"     | 112      | "hsl(112 90% 62%)"
}

// What lives in each cell of a mesh. An unpainted cell has none.
pub type Drawing = List<Species?>
