// Words a fault in a scenario's JSON. The library gives only positions, as in
// plans[0].intersections[2].offset, but an engineer knows plans and intersections by name.
import json
import ./scenario { Name }

pub fn describe(fault: json.Error, source: [u8]) -> Text {
  "{names_along(fault.path, source)}{fault}"
}

// If a field is given twice, this is the first copy, since reading a scenario stops at the second.
fn first_field(object: json.Node, name: Str) -> json.Node? {
  (try object.as_object()).first_where(member => member.name == name)?.value
}

// Returns the names of the plan and the intersection at this path, as far as the file has printable
// ones, or else says that it's in the schedule.
fn names_along(path: Str, source: [u8]) -> Text {
  if path.starts_with("schedule[") { return "schedule: " }
  if not path.starts_with("plans[") { return "" }
  lenient = json.Options { allow_duplicates: true, keep_deeper_raw: true }
  document = json.parse_with(source, lenient) catch _ { return "" }
  var place = document.root(), names = "", label = "plan "
  for step in path.split('.') {
    (list, some(position)) = step.trim_suffix("]").cut('[') else break
    place = (first_field(place, list) else break).item(position.to_int() else break)
    if first_field(place, "name")?.as_text() is some(name) and Name.of(name) is not none {
      names += "{label}{name}: "
    }

    label = ""
  }

  names
}
