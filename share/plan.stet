// What a dive's plan is made of.

// How much a scientist wants a task.
pub table Need | label: Str {
  skip         | "Skip"
  optional     | "Optional"
  essential    | "Essential"
}
