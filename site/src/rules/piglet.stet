// The whole farm's piglets. Each puzzle's litter is some of them.
pub table Piglet | label: Str {
  clover         | "Clover"
  biscuit        | "Biscuit"
  truffle        | "Truffle"
  dot            | "Dot"
  pip            | "Pip"
  mabel          | "Mabel"
  otis           | "Otis"
  fig            | "Fig"
}
