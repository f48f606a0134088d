// Joins the items as a sentence would.
pub fn listed(items: [Text]) -> Text {
  if items.size <= 2 { return items.join(" and ") }
  "{items[..items.size - 1].join(", ")} and {items[items.size - 1]}"
}

expect listed(["Moss"]) == "Moss"
expect listed(["Moss", "Rime"]) == "Moss and Rime"
expect listed(["Cinder", "Moss", "Rime"]) == "Cinder, Moss and Rime"
