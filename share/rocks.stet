// The kinds of rock that a layer can be. "No returns" is a stretch where the drilling fluid was
// lost, so that no cuttings came up.
pub table Rock  | label: Str {
  alluvium      | "Alluvium"
  sandstone     | "Sandstone"
  siltstone     | "Siltstone"
  mudstone      | "Mudstone"
  conglomerate  | "Conglomerate"
  limestone     | "Limestone"
  tuff          | "Tuff"
  ignimbrite    | "Ignimbrite"
  breccia       | "Breccia"
  hyaloclastite | "Hyaloclastite"
  basalt        | "Basalt"
  andesite      | "Andesite"
  dacite        | "Dacite"
  rhyolite      | "Rhyolite"
  intrusive     | "Intrusive"
  greywacke     | "Greywacke"
  metamorphic   | "Metamorphic"
  other         | "Other rock"
  no_returns    | "No returns"
}
