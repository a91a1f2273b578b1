// What the approved and revised files hold, and what a subparagraph is said to be there.
pub table Form | nested: Str {
  outline      | "indented"
  document     | "nested"
}
