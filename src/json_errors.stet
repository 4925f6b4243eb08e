// Words a JSON error for whoever wrote the file.
import json

// The error's own text would hide names from the input, such as an airport's code, and would advise
// them on how to declare our types to accept a null.
pub fn describe(error: json.Error) -> Text {
  var reason = "{error.reason}"
  if reason.starts_with("is null (") { reason = "is null" }
  if not error.path.is_empty() { return "{error.path}: {reason}" }
  offset = error.offset else 0
  has_position = reason.contains("at byte") or reason.contains("at line")
  if offset == 0 or has_position { reason } else { "{reason}, at byte {offset}" }
}
