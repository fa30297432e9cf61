// Phrases that the report and the moves share.

// Joins one or more names, as in "Ann, Bo and Cy".
pub fn listed(names: [Text]) -> Text {
  if names is [only] { return only }
  "{names[..names.size - 1].join(", ")} and {names[names.size - 1]}"
}
