// The form of every file that the program saves: a line of JSON, and then a line with its CRC-32.
// People can read it, and damage shows.
import crc
import json { Json }

fn checksum_line(body: [u8]) -> Text { "{crc.crc32(0, body).hex(8)}\n" }

pub fn seal<T: Json>(value: T) -> Text {
  body = json.encode(value)
  "{body}\n{checksum_line(body)}"
}

// Returns none if the file is damaged.
pub fn unseal<T: Json + Owned>(file: [u8]) -> T? {
  (body, some(checksum)) = file.cut('\n') else return none
  if checksum != checksum_line(body).bytes { return none }
  json.decode_saved<T>(body) catch _ { return none }
}

test "a sealed value reads back" (text: Text) { expect unseal<Text>(seal(text)) == text }

test "a changed byte or a lost end is noticed" (text: Text, place: u16, new_byte: u8?) {
  var file = seal(text).into_bytes()
  index = Int(place) % file.size
  if new_byte == file[index] { return }
  if new_byte is some(byte) { file[index] = byte } else { file.truncate(index) }
  expect unseal<Text>(file) is none
}
