// What Python's cp1252 codec gives for the bytes 0x80 to 0x9f. The five that it refuses keep their
// own numbers, as all later bytes do.
const code_points: List<Int> = [
  0x20ac, 0x0081, 0x201a, 0x0192, 0x201e, 0x2026, 0x2020, 0x2021,
  0x02c6, 0x2030, 0x0160, 0x2039, 0x0152, 0x008d, 0x017d, 0x008f,
  0x0090, 0x2018, 0x2019, 0x201c, 0x201d, 0x2022, 0x2013, 0x2014,
  0x02dc, 0x2122, 0x0161, 0x203a, 0x0153, 0x009d, 0x017e, 0x0178,
]

fn first_cell(bytes: [u8]) -> Text {
  sheet = parse(bytes, _ => true) else panic("any row will do for a header")
  sheet.header.cells[0]
}

test "every byte of a file that isn't UTF-8 is read as in Windows-1252" {
  byte = each(0x80..=0xff)
  cell = first_cell(concat(["a", [u8(byte)], "z"]))
  expect cell.char_list().map(char => Int(char))
    == [0x61, code_points.get(byte - 0x80) else byte, 0x7a]
}

test "a file in UTF-8 is read as it is" (char: Char) {
  text = "a{char}z"
  expect first_cell("\"{text.replace("\"", "\"\"")}\"") == text
}
