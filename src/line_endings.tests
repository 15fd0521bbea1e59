// Checks that both readers see the same lines, however those are ended.
import scan
import ./catalog
import ./rules { BadRule }

table Ending | characters: Str {
  lf         | "\n"
  cr_lf      | "\r\n"
  cr         | "\r"
}

type Content = empty | comment | item | item_and_comment

data Line { content: Content, ending: Ending }

// `item` gives the rule or the struct for a line's number.
fn file_of(lines: [Line], item: fn(Int) -> Text) -> Text {
  var file = ""
  for i, line in lines {
    file.add(match line.content {
      // Without the space, these two endings would be one CR LF.
      :empty => if file.ends_with("\r") and line.ending == :lf { " " } else { "" }
      :comment => "# {item(i + 1)}"
      :item => item(i + 1)
      :item_and_comment => "{item(i + 1)} # why"
    })

    file.add(line.ending.characters)
  }

  file
}

fn item_numbers(lines: [Line]) -> List<Int> {
  List
    .filled_by(lines.size, i => Int(i + 1))
    .filter(number => lines[number - 1].content is :item | :item_and_comment)
}

test "every rule is read, and each line has its own number" (lines: List<Line>) {
  target = catalog.parse(`pointer 8 order little  struct T { a: u8 }`)
  file = file_of(lines, number => "rename S{number} to T")
  renames = rules.parse(file, target).structs.renames.map((name, rename) => (name, rename.line))
  expect renames == item_numbers(lines).map(number => ("S{number}", number))

  last = lines.size + 1
  expect rules.parse("{file}wrong", target) fails BadRule { line: last, .. }
}

test "every struct is read, and each line has its own number" (lines: List<Line>) {
  file = "pointer 8 order little " + file_of(lines, number => "struct S{number} \{ a: u8 }")
  expect catalog.parse(file).struct_names() == item_numbers(lines).map(number => "S{number}")

  last = lines.size + 1
  expect catalog.parse("{file}wrong") fails scan.ParseError { line: last, .. }
}
