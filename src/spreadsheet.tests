fn rows_in(sheet: Str, optional: [Text] = []) -> List<Text> {
  read(sheet, ["a", "b"], optional).rows
    .map(row => "{row.number}:{if row.is_ragged { "ragged" } else { row.cells.join("|") }}")
}

fn problem_in(sheet: [u8], optional: [Text] = []) -> Text {
  _ = read(sheet, ["a", "b"], optional) catch e {
    [problem] = json.decode<BadSheet>(e.attachments()[0].1).problems else panic("it has one")
    return "{problem.row}:{problem.column else "null"}"
  }

  "none"
}

test "a sheet is read as a spreadsheet saves it" {
  lines: List<Text> = [
    `"b" , a`,
    "1,2",
    "",
    " ,\u{a0},\"\",",
    ` " 3, ""left"" " ,4`,
    "\"5\n6\",",
    "\u{a0}7\t,8",
  ]
  ending = each("\n", "\r\n")
  expect rows_in("{each("", "\u{feff}")}{lines.join(ending)}{ending.repeat(each(0..3))}")
    == ["2:2|1", `5:4|3, "left"`, "6:|5\n6", "7:8|7"]
}

expect rows_in("a,b").is_empty()
expect rows_in("a,b\n1\n1,2,\n1,\u{fffd}") == ["2:ragged", "3:ragged", "4:1|\u{fffd}"]

test "row 1 names exactly the sheet's columns" {
  expect problem_in(each("", "\u{feff}", "b\n1", "a,b,a")) == "1:a"
  expect problem_in("a,b,c") == "1:c"
  expect problem_in("A,b") == "1:A"
  expect problem_in(each("\na,b", "a,b,")) == "1:null"
}

test "an optional column may be anywhere, or left out" {
  expect rows_in(each("a,b\n1,2", "b,a\n2,1"), optional: ["a"]) == ["2:1|2"]
  expect rows_in("b\n2\n2,1", optional: ["a"]) == ["2:|2", "3:ragged"]
  expect problem_in("a", optional: ["a"]) == "1:b"
  expect problem_in("a,b,a", optional: ["a"]) == "1:a"
}

test "text that can't be read is a problem in the row that has it" {
  expect problem_in("a,b\n\"1\n\",2\n\n{each("\"3,4", "3\"3,4", "\"3\"3,4", "3\r3,4")}\n5,6")
    == "4:null"
  expect problem_in(concat(["a,b\n\n1,Pr", [u8(0xe9)], each("", "\n2,3")])) == "3:null"
  expect problem_in([0xff, 0xfe, 'a', 0, ',', 0, 'b', 0]) == "1:null"
}

test "only rows with something in them count toward the limit" {
  full = "a,b\n" + "1,2\n,\n".repeat(10_000)
  expect rows_in(full).last() == "20000:1|2"
  expect rows_in(full + "3") fails error.Error { status: 413, .. }
}

fn as_read(cell: Str) -> Text {
  is_visible =
    cell.chars.any(char => not char.is_space() and not unicode.is_default_ignorable(char))
  if is_visible { unicode.trim(cell) } else { "" }
}

test "whatever a writer quotes is read back" (rows: List<(Text, Text)>) {
  var writer = csv.Writer.for_programs(','), expected = List<Text>()
  writer.write_row(["b", "a"])
  for at, (a, b) in rows {
    writer.write_row([b, a])
    if as_read(a + b) != "" { expected.push("{at + 2}:{as_read(a)}|{as_read(b)}") }
  }

  expect rows_in(writer.take_text()) == expected
}

test "bytes that aren't UTF-8 are never taken" (bytes: List<u8>) {
  expect problem_in(concat(["a,b\n", bytes])) != "none" or bytes.utf8() is not none
}
