// What it means for a text to list some names, and why joining them does.

// Whether the text is these names and no more, with a comma or an "and" between each two. Each has
// a place of its own, so one that's part of another can't be taken for given.
pub spec fn is_list_of(text: [u8], names: [Text]) -> Bool {
  last = names.last() else return false
  if not text.ends_with(last) { return false }
  front = text[..text.size - last.size]
  if names.size == 1 { return front.size == 0 }
  joint = if front.ends_with(", ") { ", ".bytes } else { " and ".bytes }
  front.ends_with(joint) and is_list_of(front[..front.size - joint.size], names[..names.size - 1])
}

pub proof fn joined_is_list(names: [Text]) {
  require names.size > 0
  decreases names.size

  claim is_list_of(names.join(", "), names)

  last = names.size - 1
  if last > 0 { joined_is_list(names[..last]) }
}
