test "a layout's query is found by its whole name, with each size filled in" {
  sheet = `@theme { --wide-px: 9px; --wide: 1rem; --high: 2rem; }`
    + `@custom-variant small-words { @media (width < theme(--wide-px)) { @slot; } }`
    + `@custom-variant small { @media (width < theme(--wide)), (height < theme(--high)) { @slot; } }`
  expect query_in(sheet, "small") == "(width < 1rem), (height < 2rem)"
}
