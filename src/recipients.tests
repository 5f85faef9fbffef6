fn names(text: Str) -> List<Text> { from_csv(text).people.map(person => person.name) }

test "columns are found by their headings, and every cell is kept" {
  expect from_csv("Village,Phone, Name\nKisii,0700,Amina\n").people
    == [Recipient { name: "Amina", phone: "0700", row: ["Kisii", "0700", "Amina"] }]
  expect from_csv("name\nAmina").people == [Recipient { name: "Amina", row: ["Amina"] }]
}

test "a name is read exactly as it's written" {
  expect names("name\nNg’ang’a\nZoe\u{308}\n Ann \n\"Otieno, J\"\n")
    == ["Ng’ang’a", "Zoe\u{308}", " Ann ", "Otieno, J"]
}

test "a spreadsheet's byte-order mark, semicolons and empty rows are understood" {
  expect names("\u{feff}name;phone\r\nAmina;1\r\n;\r\n\r\nAmina;2\r\n") == ["Amina", "Amina"]
}

test "a list that would leave someone out is refused" {
  expect names("name,phone\nAmina,1\n ,2\n") fails BadList.blank_name(3)
  expect names("name,phone\nAmina,1,2\n") fails csv.ParseError { line: 2, .. }
  expect names("Amina,1\n") fails BadList.no_name_column
  expect names("") fails BadList.no_name_column
  expect names("name\n") fails BadList.nobody
}

test "a name that can't be seen is no name" {
  expect names("name,phone\n\u{200b},0701\n") fails BadList.blank_name(2)
}

test "a name of nothing but spaces and invisible characters is refused, whichever they are" {
  for code in 0..0xe_1000 {
    char = Char.of(u32(code)) else continue
    if not char.is_space() and not unicode.is_default_ignorable(char) { continue }
    expect names("name,phone\n\"{char} {char}\",0701\n") fails BadList.blank_name(_)
    expect names("name,phone\n\"{char}Amina\",0701\n") == ["{char}Amina"]
  }
}

test "a heading is found with any kind of space beside it" {
  expect from_csv("name,Phone\u{a0}\nAmina,0701\n").people
    == [Recipient { name: "Amina", phone: "0701", row: ["Amina", "0701"] }]
}

test "a cell is read exactly as it's written, unless it looks empty" {
  expect from_csv("name,a,b,c\nAmina, 14–15\u{200b} , \u{200b},\n").people[0].row
    == ["Amina", " 14–15\u{200b} ", "", ""]
}

test "a column is called by its heading, whatever the capitals and outer spaces" {
  headings = from_csv("name, Work Date ,Équipe\nAmina,1,2\n").headings
  expect column_called(headings, each("work date", " WORK DATE\u{a0}")) == 1
  expect column_called(headings, each("équipe", "e\u{301}quipe")) == 2
  expect column_called(headings, each("workdate", "work  date", "equipe")) is none
}

test "a heading that's blank, begins with =, or has a brace or a bar can't be used" {
  heading = each("", " ", "\u{200e}", "=sum", " =sum", `a{`, `a}`, "a|b")
  expect column_called(from_csv("name,{heading},x\nAmina,1,2\n").headings, heading) is none
}

// Each person's cell in the last column, as the field for that column gives it.
fn last_cells(list: Str) -> List<Text> {
  roster = from_csv(list)
  column = column_called(roster.headings, roster.headings[roster.headings.size - 1])
    else panic("it can be a field")
  roster.people.map(person => person.row[column])
}

test "a list opens though its cells have more of another separator than it has of its own" {
  days = "Mon; 7 am\nTue; 7 am\nWed; 8 am"
  expect last_cells("name,phone,days\nAmina,0701,\"{days}\"\nJuma,0702,\"{days}\"\n")
    == [days, days]

  (ford, mill) = ("Ford Road, Plot 4\nKisumu, Kenya", "Mill Lane, Plot 9\nSiaya, Kenya")
  expect last_cells("name;phone;address\nAmina;0701;\"{ford}\"\nJuma;0702;\"{mill}\"\n")
    == [ford, mill]
  expect last_cells("name,phone,days (Mon; Tue; Wed)\nAmina,0701,7; 7; 8\nJuma,0702,7; 8; 8\n")
    == ["7; 7; 8", "7; 8; 8"]
  expect last_cells("name\nAmina; Juma\nAli; Bo\n") == ["Amina; Juma", "Ali; Bo"]
}

test "semicolons, bars and tabs separate cells too" {
  list =
    each("\"name\";\"phone\"\nAmina;0701", "name|phone\nAmina|0701", "name\tphone\nAmina\t0701")
  expect last_cells(list) == ["0701"]
}

test "a list with no heading called name is refused for that" {
  expect names(
    each("who,phone\nAmina,0701", "\"who\";\"phone\"\nAmina;0701")
  ) fails BadList.no_name_column
}

test "a first line that can't be read is refused for that" {
  expect names(each("name,\"phone\nAmina,0701", "name,phone\rAmina,0701")) fails csv.ParseError {
    line: 1,
    ..,
  }
}

table Snippet | text: Str {
  word        | "Mon"
  comma       | ", "
  semicolon   | "; "
  tab         | "\t"
  bar         | "|"
  quote       | "\""
  line_break  | "\n"
}

type Cell = List<Snippet> where it.size <= 8
type Cells = List<(Cell, Cell)> where 1 <= it.size <= 6

fn spell(cell: Cell) -> Text { "a" + cell.map(snippet => snippet.text).join("") + "z" }

test "a list reads back as it was written, with any separator and whatever is in its cells" (
  heading: Cell,
  cells: Cells,
  is_name_last: Bool,
) {
  separator: csv.Separator = each(',', ';', '\t', '|')
  var rows: List<Row> = [["Name", spell(heading)]]
  for (name, other) in cells { rows.push([spell(name), spell(other)]) }
  var writer = csv.Writer.for_programs(separator)
  for edit row in rows {
    if is_name_last { row.reverse() }
    writer.write_row(row)
  }

  roster = from_csv(writer.take_text())
  expect [roster.headings] + roster.people.map(person => person.row) == rows
}

test "the first of comma, semicolon, tab and bar that gives a name heading is the separator" {
  (first_line, other) =
    each(("name;a,name", "name;a"), ("name\ta;name", "name\ta"), ("name|a\tname", "name|a"))
  expect from_csv("{first_line}\n{first_line}").headings == [other, "name"]
}
