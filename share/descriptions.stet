// Where a change to a description is quoted, a blank one would look like a fault.
pub fn quoted(description: Str) -> Text {
  if description.is_blank() { "(no description)" } else { description }
}
