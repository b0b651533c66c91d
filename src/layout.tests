import ./draft { Splice }
import ./template { Prompt }

fn Layout.rows(self) -> List<Text> {
  var rows = List.filled(@row_count(), Text())
  for cell in @cells { rows[cell.row].add(cell.shown()) }
  rows.map(row => copy row.trim_end())
}

fn lay_out(text: Str, columns: Size) -> Layout { Layout.new(Draft.new(text), [0], 100, columns) }

test "rows break at spaces, and inside a word that's too long" {
  expect lay_out("one two three\n\nabcdefghij", 8).rows()
    == ["one two", "three", "", "abcdefg", "hij"]
  expect lay_out("漢字漢字", 6).rows() == ["漢字", "漢字"]
  expect lay_out("", 0).rows() == [""]
}

test "copies are shown between marks, each in its own case" {
  var draft = Draft.new("")
  street = draft.add_blank(Prompt { name: "street", is_required: true, values: ["Straße"] })
  note = draft.add_blank(Prompt { name: "note", is_required: false, values: [] })
  pieces: List<Piece> = [
    Piece { content: :blank(street, :as_typed) },
    Piece { content: :blank(street, :upper) },
    Piece { content: :blank(note, :upper) },
  ]
  _ = draft.apply(Splice { blank: body, start: 0, end: 0, pieces })

  layout = Layout.new(draft, [0], 0, 80)
  expect layout.rows() == ["‹Straße›‹STRASSE›‹note?›"]
  expect layout.cell_at([1, 4]).text == "SS" and layout.cell_at([1, 5]).column == 15
  expect layout.place_after([0, 6]) == [1] and layout.place_before([3]) == [2, 0]
}

test "only the lines within reach are laid out" {
  expect Layout.new(Draft.new("a\nb\nc\nd\ne"), [4], 1, 80).rows() == ["b", "c", "d"]
}

test "a step passes a whole grapheme, and stops at either end" {
  layout = lay_out("e\u{301}x", 80)
  expect layout.place_after([0]) == [2] and layout.place_before([2]) == [0]
  expect layout.place_before([0]) == [0] and layout.place_after([3]) == [3]
}

test "places are found by word, and by row and column" {
  layout = lay_out("one, two\nsix", 80)
  expect layout.word_end_after([3]) == [8] and layout.word_start_before([5]) == [0]
  expect layout.place_near(1, 1) == [10] and layout.place_near(9, 9) == [12]
}

test "any text is laid out whole, in order, and inside the width" (text: Text, columns: u8) {
  layout = lay_out(text.replace("\n", " "), columns)
  expect layout.cells.map(cell => copy cell.text).join("") == text.replace("\n", " ")
  expect layout.cells.map(cell => (cell.row, cell.column)).is_sorted()
  expect layout.cells.all(
    cell => cell.column == 0 or cell.column + tui.display_width(cell.shown()) <= columns
  )
}
