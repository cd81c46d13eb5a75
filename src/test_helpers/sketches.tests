import ../outline

// Shows each item as its parent's index, its label, its wording, and its answer in angle brackets.
pub fn of(items: outline.Outline) -> List<Text> {
  items.map(item => {
    answer = item.answer.map(found => " <{found.join("/")}>") else ""
    "{item.parent}|{item.label()}|{item.wording}{answer}"
  })
}
