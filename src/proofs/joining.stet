// Joining texts loses nothing that's in them.

pub proof fn keeps_parts(front: [u8], back: [u8]) {
  claim (front + back).contains(front) and (front + back).contains(back)
  claim every part: List<u8> {
    if front.contains(part) { (front + back).contains(part) }
  }
}

pub proof fn joined_has_each(parts: [[u8]], separator: [u8]) {
  claim every part in parts { parts.join(separator).contains(part) }
}
