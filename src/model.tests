// A slow, plain editor, written from README.md and NOTES.md, for the real one to be compared with.
//
// It shares no code with it. The message is one flat list of all that shows, in which every copy is
// written out again after each edit. A section's opening mark carries the wording that's hidden,
// and undo keeps whole messages.
import unicode

pub type Case = as_typed | upper | lower | title | capital

// What the opening mark of a copy knows. Linked copies have the same `link`.
pub data Field {
  link: Int,
  name: Text,
  letter_case: Case = :as_typed,
  is_required: Bool = true,
  values: List<Text> = [],
}

// What the opening mark of a section knows. `is_else` says which of its wordings comes next.
pub data Section {
  link: Int,
  values: List<Text> = [],
  is_else: Bool = false,
  hidden: List<Token> = [],
}

pub type Mark = letter(Char) | opening(Field) | closing | section(Section) | section_end

// `passage` counts the snippets, and is 0 for what no snippet with blanks made.
pub data Token { mark: Mark, passage: Int = 0, is_selected: Bool = false }

// The link of the blank that a position is in, if any, and how far into it that is.
data Spot { link: Int?, offset: Int }

// What was last cut, as it was typed and as it was shown. Undoing the cut takes it away.
data Cut {
  number: Int,
  tokens: List<Token>,
  shown: List<Token>,
  from: Spot,
  is_last_edit: Bool = true,
}

// The anchor and the cursor count the tokens before them. `held` has what each blank holds, by its
// link, even if no copy shows.
pub data Sheet {
  tokens: List<Token> = [],
  anchor: Int = 0,
  cursor: Int = 0,
  cut: Cut? = none,
  held: Map<Int, List<Token>> = Map(),
}

type LastKey = typed | erased | changed_row | other

// The message before a step of undo and after it.
data Change { before: Sheet, after: Sheet }

pub type Model {
  pub readonly sheet: Sheet = Sheet {},
  last_key: LastKey = :other,
  touched: List<Spot> = [],  // Where a word would end that has just been typed or corrected.
  passage_count: Int = 0,
  done: List<Change> = [],
  undone: List<Change> = [],
  clipboard: List<Part> = [],
  clipboard_number: Int = 0,
}

pub fn Model.new() -> Model { Model {} }

pub const snippets = `
  === 1
  ({a})
  === 2
  {a:title=pq} / {b:lower} {a:upper}.
  === 3
  {a:capital}{b=q|R} {a} m{c?}
  === ;3
  no blanks
  === 4
  {a?}{#if a}({a:upper}{b}){#end}
  === 5
  {#if b=q|XY}
  {b}{#if a} {a}{#else}-{#end}
  {#else}
  {c}s{#end}{b=q|R|xY} {a?}
  `

type Part = words(Text) | field(Field) | section(Section, first: List<Part>, second: List<Part>)

// The same snippets, read by hand.
fn parts_of(trigger: Str) -> List<Part>? {
  a = Field { link: 0, name: "a" }
  b = Field { link: 1, name: "b" }
  optional = Field { ..a, is_required: false }
  match trigger {
    "1" => [:words("("), :field(a), :words(")")]
    "2" => [
      :field(Field { ..a, letter_case: :title, values: ["pq"] }),
      :words(" / "),
      :field(Field { ..b, letter_case: :lower }),
      :words(" "),
      :field(Field { ..a, letter_case: :upper, values: ["pq"] }),
      :words("."),
    ]
    "3" => [
      :field(Field { ..a, letter_case: :capital }),
      :field(Field { ..b, values: ["q", "R"] }),
      :words(" "),
      :field(a),
      :words(" m"),
      :field(Field { link: 2, name: "c", is_required: false }),
    ]
    ";3" => [:words("no blanks")]
    "4" => [
      :field(optional),
      :section(
        Section { link: 0 },
        [:words("("), :field(Field { ..optional, letter_case: :upper }), :field(b), :words(")")],
        [],
      ),
    ]
    "5" => {
      choice = Field { ..b, values: ["q", "R", "xY"] }
      inner = Part.section(Section { link: 0 }, [:words(" "), :field(optional)], [:words("-")])
      [
        :section(
          Section { link: 1, values: ["q", "xy"] },
          [:field(choice), inner, :words("\n")],
          [:field(Field { link: 2, name: "c" }), :words("s")],
        ),
        :field(choice),
        :words(" "),
        :field(optional),
      ]
    }
    else => none
  }
}

const accent = '\u{301}'

fn is_wordlike(char: Char) -> Bool { unicode.is_letter(char) or char.is_digit() or char == accent }

fn letters(text: Str) -> List<Token> { text.char_list().map(char => Token { mark: :letter(char) }) }

pub fn text_of(tokens: [Token]) -> Text {
  tokens.map(token => if token.mark is :letter(char) { "{char}" } else { "" }).join("")
}

// Returns the opening marks of the copies that a position is inside, from the outermost.
pub fn openings_around(tokens: [Token], position: Int) -> List<Int> {
  var openings = List<Int>()
  for at, token in tokens[..position] {
    if token.mark is :opening(_) { openings.push(at) }
    if token.mark is :closing { _ = openings.pop() }
  }

  openings
}

pub fn closing_of(tokens: [Token], opening: Int) -> Int {
  var depth = 0
  for at in opening..tokens.size {
    if tokens[at].mark is :opening(_) { depth += 1 }
    if tokens[at].mark is :closing { depth -= 1 }
    if depth == 0 { return at }
  }

  panic("it wasn't closed")
}

// Returns the opening marks of both the copies and the sections that a position is inside.
fn edges_around(tokens: [Token], position: Int) -> List<Int> {
  var edges = List<Int>()
  for at, token in tokens[..position] {
    if token.mark is :opening(_) | :section(_) { edges.push(at) }
    if token.mark is :closing | :section_end { _ = edges.pop() }
  }

  edges
}

// Returns the position after the letter, the copy or the section that begins here.
fn end_of(tokens: [Token], start: Int) -> Int {
  var depth = 0
  for at in start..tokens.size {
    if tokens[at].mark is :opening(_) | :section(_) { depth += 1 }
    if tokens[at].mark is :closing | :section_end { depth -= 1 }
    if depth == 0 { return at + 1 }
  }

  panic("it wasn't closed")
}

pub fn field_at(tokens: [Token], opening: Int) -> Field {
  :opening(field) = tokens[opening].mark else panic("no copy opens there")
  field
}

// Returns the opening marks of a copy and of all that are linked to it.
fn linked_to(tokens: [Token], opening: Int) -> List<Int> {
  copies_of(tokens, field_at(tokens, opening).link)
}

fn copies_of(tokens: [Token], link: Int) -> List<Int> {
  var openings = List<Int>()
  for at, token in tokens {
    if token.mark is :opening(field) and field.link == link { openings.push(at) }
  }

  openings
}

fn spot_of(tokens: [Token], position: Int) -> Spot {
  opening = openings_around(tokens, position).last()
    else return Spot { link: none, offset: position }
  Spot { link: field_at(tokens, opening).link, offset: position - opening }
}

// Returns the positions of the letters and the opening marks that are in no copy.
fn outermost(tokens: [Token]) -> List<Int> {
  var positions = List<Int>(), at = 0
  while at < tokens.size {
    positions.push(at)
    at = closing_of(tokens, at) + 1
  }

  positions
}

// Returns the tokens with each letter in the case that it's shown in.
pub fn in_shown_case(tokens: [Token]) -> List<Token> {
  var shown = List<Token>(), openings = List<Int>()
  for token in tokens {
    if token.mark is :opening(_) { openings.push(shown.size) }
    if token.mark is :closing {
      opening = openings.pop() else panic("it wasn't opened")
      inside = shown.split_off(opening + 1)
      shown.append(recased(inside, field_at(shown, opening).letter_case))
    }

    shown.push(token)
  }

  shown
}

fn recased(tokens: [Token], letter_case: Case) -> List<Token> {
  var shown = List<Token>(), before = List<Char>()
  chars = text_of(tokens).char_list()
  for token in tokens {
    :letter(char) = token.mark else {
      shown.push(token)
      continue
    }

    follows_letter = before.last_where(other => other != '\'') is some(last) and is_wordlike(last)
    precedes_letter = chars.get(before.size + 1) is some(next) and is_wordlike(next)
    initial = unicode.upper("{char}").replace("SS", "Ss")
    form = match letter_case {
      :upper => unicode.upper("{char}")
      :lower if char == 'Σ' and follows_letter and not precedes_letter => "ς"
      :lower => unicode.lower("{char}")
      :title if not follows_letter => initial
      :capital if not before.any(is_wordlike) => initial
      else => "{char}"
    }

    shown.append(letters(form).map(letter => Token { ..token, mark: letter.mark }))
    before.push(char)
  }

  shown
}

pub fn Model.text(self) -> Text { text_of(in_shown_case(@sheet.tokens)) }

// Returns the message with the marks and the names of empty blanks, as it's drawn.
pub fn Model.screen(self) -> Text {
  var screen = ""
  tokens = in_shown_case(@sheet.tokens)
  for at, token in tokens {
    screen.add(match token.mark {
      :letter(char) => "{char}"
      :opening(field) if tokens[at + 1].mark is :closing =>
        "‹{field.name}{if field.is_required { "…" } else { "?" }}"
      :opening(_) => "‹"
      :closing => "›"
      :section(_) => "«"
      :section_end => "»"
    })
  }

  screen
}

fn is_unfilled(tokens: [Token], at: Int) -> Bool {
  tokens[at].mark is :opening(field)
    and field.is_required
    and unicode.trim(text_of(tokens[at..closing_of(tokens, at)])).is_empty()
}

// Returns the message as unsaved.txt has it.
pub fn Model.marked_text(self) -> Text {
  var text = "", at = 0
  tokens = in_shown_case(@sheet.tokens)
  while at < tokens.size {
    if tokens[at].mark is :letter(char) { text.push_char(char) }
    if is_unfilled(tokens, at) {
      text.add("‹{field_at(tokens, at).name}…›")
      at = closing_of(tokens, at)
    }

    at += 1
  }

  text
}

pub fn has_unfilled(tokens: [Token]) -> Bool {
  any at in 0..tokens.size { is_unfilled(tokens, at) }
}

pub fn Model.has_empty_required_blank(self) -> Bool { has_unfilled(@sheet.tokens) }

pub fn Model.blanks_to_fill(self) -> Int {
  var links = Set<Int>()
  for at in 0..@sheet.tokens.size {
    if is_unfilled(@sheet.tokens, at) { links.add(field_at(@sheet.tokens, at).link) }
  }

  links.size
}

// Whether the copy that opens here is still a blank once it's taken out of the message.
pub fn stays_blank(tokens: [Token], opening: Int) -> Bool {
  inside = tokens[opening + 1..closing_of(tokens, opening)]
  inside.all(token => token.mark is :section(_) | :section_end)
    or (is_unfilled(tokens, opening) and not has_unfilled(inside))
}

// Returns the selection, widened to take in each copy or section whose edge it crosses.
pub fn Sheet.selected(self) -> (Int, Int) {
  (low, high) = (min(@anchor, @cursor), max(@anchor, @cursor))
  (around_low, around_high) = (edges_around(@tokens, low), edges_around(@tokens, high))
  (
    around_low.first_where(opening => not around_high.has(opening)) else low,
    around_high
        .first_where(opening => not around_low.has(opening))
        .map(opening => end_of(@tokens, opening))
      else high,
  )
}

// Returns the selected tokens, in the case that they're shown in.
pub fn Sheet.highlighted(self) -> List<Token> {
  (low, high) = @selected()
  var tokens = copy @tokens
  for edit token in tokens[low..high] { token.is_selected = true }
  in_shown_case(tokens).filter(token => token.is_selected)
}

pub fn Model.select(edit self, anchor: Int, cursor: Int, has_changed_row: Bool = false) {
  (@sheet.anchor, @sheet.cursor) = (anchor, cursor)
  @last_key = if has_changed_row { :changed_row } else { :other }
  @touched.clear()
}

fn Model.select_inside(edit self, opening: Int) {
  @select(opening + 1, closing_of(@sheet.tokens, opening))
}

// Makes the edit, and selects some of the new tokens, or else puts the cursor after them.
fn Model.replace(edit self, low: Int, high: Int, tokens: [Token], selected: (Int, Int)? = none) {
  before = @sheet
  edited = before.tokens[..low] + tokens + before.tokens[high..]
  if openings_around(edited, low).last() is some(opening) {
    @sheet.held[field_at(edited, opening).link] = edited[opening + 1..closing_of(edited, opening)]
  }

  // A blank only holds those that were made after it.
  for link in reverse @sheet.held.keys() {
    @sheet.held[link] = @sheet.written_out(@sheet.contents(link))
  }

  @sheet.tokens = @sheet.written_out(edited)
  (anchor, cursor) = selected else (tokens.size, tokens.size)
  @select(@sheet.carried_over(edited, low + anchor), @sheet.carried_over(edited, low + cursor))
  @finish_step(before)
}

fn Model.finish_step(edit self, before: Sheet) {
  if edit @sheet.cut is some(cut) { cut.is_last_edit = false }
  @done.push(Change { before, after: @sheet })
  @undone.clear()
}

// Gives each copy what its blank holds now, and each section the wording that's called for.
fn Sheet.written_out(self, tokens: [Token]) -> List<Token> {
  var written = List<Token>(), at = 0
  while at < tokens.size {
    end = end_of(tokens, at)
    written.append(match tokens[at].mark {
      :opening(field) => [tokens[at]] + @contents(field.link) + [tokens[end - 1]]
      :section(section) => {
        var wording = copy tokens[at + 1..end - 1], turned = copy section
        turned.is_else = not @is_met(section)
        if turned.is_else != section.is_else { swap(edit wording, edit turned.hidden) }
        [Token { ..tokens[at], mark: :section(turned) }] + @written_out(wording) + [tokens[end - 1]]
      }
      else => [tokens[at]]
    })

    at = end
  }

  written
}

fn Sheet.contents(self, link: Int) -> [Token] { @held.get(link) else panic("it was made") }

fn Sheet.is_met(self, section: Section) -> Bool {
  text = unicode.trim(text_of(@contents(section.link))).lower_ascii()
  if section.values.is_empty() { not text.is_empty() } else { section.values.has(text) }
}

// Returns how many tokens there would be if every wording showed.
pub fn Model.full_size(self) -> Int { @sheet.full_size(@sheet.tokens) }

fn Sheet.full_size(self, tokens: [Token]) -> Int {
  tokens.sum(token => if token.mark is :section(section) {
    1 + @full_size(@written_out(section.hidden))
  } else {
    1
  })
}

// Returns where a position among some earlier tokens is, now that they've been written out again.
fn Sheet.carried_over(self, earlier: [Token], position: Int) -> Int {
  var earlier_start = 0, start = 0, section_end: Int? = none
  for edge in edges_around(earlier, position) {
    if section_end is none {
      at = as_far_along(earlier[earlier_start..edge], @tokens, start)
      if earlier[edge].mark is :section(was)
          and @tokens[at].mark is :section(section)
          and section.is_else != was.is_else {
        section_end = end_of(@tokens, at)
      }

      start = at + 1
    } else if earlier[edge].mark is :opening(field)
        and copies_of(@tokens, field.link).first() is some(first) {
      (start, section_end) = (first + 1, none)
    }

    earlier_start = edge + 1
  }

  section_end else as_far_along(earlier[earlier_start..position], @tokens, start)
}

// Goes on from `start` by as many letters, copies and sections as there are in `passed`.
fn as_far_along(passed: [Token], tokens: [Token], start: Int) -> Int {
  var at = 0, position = start
  while at < passed.size {
    (at, position) = (end_of(passed, at), end_of(tokens, position))
  }

  position
}

// Makes the selection part of the last edit, for redo to bring back.
fn Model.keep_selection(edit self) { @done[@done.size - 1].after = @sheet }

pub fn Model.can_undo(self) -> Bool { not @done.is_empty() }

pub fn Model.can_redo(self) -> Bool { not @undone.is_empty() }

pub fn Model.undo(edit self) {
  change = @done.pop() else return
  (@sheet, @last_key, @touched) = (change.before, :other, [])
  @undone.push(change)
}

pub fn Model.redo(edit self) {
  change = @undone.pop() else return
  (@sheet, @last_key, @touched) = (change.after, :other, [])
  @done.push(change)
}

pub fn Model.copy_selection(edit self) {
  (low, high) = @sheet.selected()
  if low == high { return }
  around = openings_around(@sheet.tokens, low).map(at => field_at(@sheet.tokens, at).letter_case)
  @clipboard = taken_out(@sheet.highlighted(), around)
  @clipboard_number += 1
}

pub fn Model.cut(edit self) {
  (low, high) = @sheet.selected()
  if low == high { return }
  @copy_selection()
  cut = Cut {
    number: @clipboard_number,
    tokens: @sheet.tokens[low..high],
    shown: @sheet.highlighted().map(token => Token { ..token, is_selected: false }),
    from: spot_of(@sheet.tokens, low),
  }

  @insert("")
  @sheet.cut = cut
  @keep_selection()
}

// Filled blanks become text. The rest get links and names of their own, and a case that's near to
// the one that they were shown in. `around` has the cases of the copies that the tokens were in.
fn taken_out(tokens: [Token], around: [Case]) -> List<Part> {
  var parts = List<Part>(), links = List<Int>(), names = List<Text>()
  for at, token in tokens {
    if token.mark is :letter(char) { parts.push(:words("{char}")) }
    :opening(field) = token.mark else continue
    if not stays_blank(tokens, at) { continue }

    link = links.find(field.link) else links.size
    if link == links.size {
      var name = copy field.name
      for number in 2..names.size + 2 {
        if names.has(name) { name = "{field.name} {number}" }
      }

      links.push(field.link)
      names.push(name)
    }

    var letter_case = field.letter_case
    inside = openings_around(tokens, at).map(opening => field_at(tokens, opening).letter_case)
    for outer in reverse around + inside {
      if outer is :upper | :lower or (outer is :title and letter_case is not :upper | :lower) {
        letter_case = outer
      }
    }

    parts.push(:field(Field { ..field, link, name: names[link], letter_case, values: [] }))
  }

  parts
}

pub fn Model.paste(edit self) {
  (low, high) = @sheet.selected()
  spot = spot_of(@sheet.tokens, low)
  if @sheet.cut is some(cut) and cut.number == @clipboard_number {
    if cut.is_last_edit and spot.link != cut.from.link and @is_where_last_edit_ended() {
      return @put_back()
    }

    if spot.link is none or spot.link == cut.from.link {
      is_straight_back = cut.is_last_edit and low == high and spot == cut.from
      tokens = if is_straight_back {
        cut.tokens
      } else {
        moved(
          if spot.link == cut.from.link { cut.tokens } else { cut.shown },
          passages_of_copies(cut.tokens),
        )
      }

      return @replace(low, high, tokens)
    }
  }

  if not @clipboard.is_empty() { @replace(low, high, @new_passage(@clipboard)) }
}

fn Model.is_where_last_edit_ended(self) -> Bool {
  @sheet.anchor == @sheet.cursor and @done.last()?.after.cursor == @sheet.cursor
}

// Brings back the message from before the cut, as a new step.
fn Model.put_back(edit self) {
  before = @sheet
  @sheet = Sheet { ..@done[@done.size - 1].before, cut: before.cut }
  end = @sheet.selected().1
  @select(end, end)
  @finish_step(before)
}

fn passages_of_copies(tokens: [Token]) -> List<Int> {
  outermost(tokens).flat_map(at => match tokens[at].mark {
    :opening(_) => [tokens[at].passage]
    :section(section) => passages_of_copies(section.hidden)
    else => []
  })
}

// Letters and sections leave their passage, unless one of its blanks goes with them.
fn moved(take tokens: List<Token>, kept: [Int]) -> List<Token> {
  for at in outermost(tokens) {
    if not kept.has(tokens[at].passage) { tokens[at].passage = 0 }
    if edit tokens[at].mark is :section(section) { section.hidden = moved(section.hidden, kept) }
  }

  tokens
}

pub fn Model.insert(edit self, text: Str) {
  (low, high) = @sheet.selected()
  if low < high or not text.is_empty() { @replace(low, high, letters(text)) }
}

pub fn Model.type_char(edit self, char: Char) {
  trigger = if char is ' ' | '\n' { @trigger() } else { none }
  is_in_word = @last_key is :typed
    and @sheet.tokens[@sheet.cursor - 1].mark is :letter(last)
    and not last.is_space()
  untyped = @sheet
  begins_word = not char.is_space()
    and text_of(@sheet.tokens[..@sheet.cursor].last_items(1)).chars.any(each => each.is_space())
  touched = if begins_word { [] } else { copy @touched }
  @insert("{char}")
  if is_in_word {
    _ = @done.pop()
    @keep_selection()
  }

  @last_key = :typed
  @touched = touched + [@spot()]

  // The snippet goes where its trigger was typed, wherever the space has taken the cursor.
  word = trigger else return
  typed = replace(edit @sheet, untyped)
  @expand(word, "{char}")
  @done[@done.size - 1].before = typed
}

fn Model.spot(self) -> Spot { spot_of(@sheet.tokens, @sheet.cursor) }

// Returns the longest trigger that has just been typed, with no other letter or digit in its word.
pub fn Model.trigger(self) -> Text? {
  if not @touched.has(@spot()) { return none }
  Sheet { tokens, cursor, .. } = @sheet
  run_start = (tokens[..cursor].find_last_where(token => token.mark is not :letter(_)) else -1) + 1
  for start in run_start..cursor {
    trigger = text_of(tokens[start..cursor])
    if parts_of(trigger) is none { continue }
    word = unicode.words("{text_of(tokens[..start])}#{text_of(tokens[cursor..])}")
        .first_where(each => each.has('#'))
      else panic("it was marked")
    if not word.chars.any(is_wordlike) { return trigger }
  }

  none
}

fn Model.new_passage(edit self, parts: [Part]) -> List<Token> {
  @passage_count += 1
  has_blanks = parts.any(part => part is :field(_))
  tokens = @tokens_for(parts, if has_blanks { @passage_count } else { 0 })
  @sheet.written_out(tokens)
}

fn Model.tokens_for(edit self, parts: [Part], passage: Int) -> List<Token> {
  var tokens = List<Token>()
  for part in parts {
    match part {
      :words(text) => tokens.append(letters(text))
      :field(field) => {
        link = 10_000 * passage + field.link
        @sheet.held[link] = letters(field.values.first() else "")
        tokens.extend([Token { mark: :opening(Field { ..field, link }) }, Token { mark: :closing }])
      }
      :section(section, first, second) => {
        (link, hidden) = (10_000 * passage + section.link, @tokens_for(second, passage))
        tokens.push(Token { mark: :section(Section { ..section, link, hidden }) })
        tokens.append(@tokens_for(first, passage))
        tokens.push(Token { mark: :section_end })
      }
    }
  }

  tokens.map(token => Token { ..token, passage })
}

// `ending` is the space or the line break that ends the trigger.
fn Model.expand(edit self, trigger: Str, ending: Str) {
  tokens = @new_passage(parts_of(trigger) else panic("it's a trigger"))
  start = @sheet.cursor - trigger.size
  first = tokens.find_where(token => token.mark is :opening(_))
    else return @replace(start, @sheet.cursor, tokens + letters(ending))
  @replace(start, @sheet.cursor, tokens, (first + 1, closing_of(tokens, first)))
}

pub fn Model.tab(edit self) {
  if @trigger() is some(trigger) { return @expand(trigger, "") }
  here = @sheet.in_first_copy(@sheet.cursor)
  opening = @sheet.blank_stops().first_where(each => each >= here)
  end = @sheet.passage_ends().filter(each => each > here).min()
  if end is some(position) and position <= (opening else position) {
    return @select(position, position)
  }

  if opening is some(position) { @go_to_blank(position) }
}

pub fn Model.tab_back(edit self) {
  here = @sheet.in_first_copy(@sheet.cursor)
  if @sheet.blank_stops().last_where(each => closing_of(@sheet.tokens, each) < here)
      is some(opening) {
    @go_to_blank(opening)
  }
}

// Returns where a position would be if each copy around it were the first of those beside it.
fn Sheet.in_first_copy(self, position: Int) -> Int {
  opening = openings_around(@tokens, position).last() else return position
  moved = @in_first_copy(opening)
  around = openings_around(@tokens, moved)
  first = linked_to(@tokens, moved).first_where(other => openings_around(@tokens, other) == around)
  position - opening + (first else panic("it's beside itself"))
}

// Returns the opening mark of the first copy of each blank that has no blanks inside. If the cursor
// is in a later copy of one, which isn't beside the first, all such copies count.
fn Sheet.blank_stops(self) -> List<Int> {
  var stops = List<Int>()
  for at, token in @tokens {
    if token.mark is :opening(_)
        and @tokens[at + 1..closing_of(@tokens, at)].all(each => each.mark is not :opening(_)) {
      if @in_first_copy(at + 1) == at + 1 { stops.push(at) }
    }
  }

  firsts = stops.filter(at => linked_to(@tokens, at)[0] == at)
  current = openings_around(@tokens, @in_first_copy(@cursor)).last() else return firsts
  if stops.has(current) and not firsts.has(current) { stops } else { firsts }
}

// Returns the end of each passage that's neither in a blank nor in the middle of another passage.
fn Sheet.passage_ends(self) -> List<Int> {
  var ends = List<Int>()
  positions = outermost(@tokens)
  passages = positions.map(at => @tokens[at].passage)
  for index, passage in passages {
    if passage == 0 or passages[index + 1..].has(passage) { continue }
    is_inside_another =
      passages[index + 1..].any(later => later != 0 and passages[..index].has(later))
    if not is_inside_another { ends.push(closing_of(@tokens, positions[index]) + 1) }
  }

  ends
}

// Selects a blank, in the copy that the cursor is in if that shows it too.
fn Model.go_to_blank(edit self, opening: Int) {
  var shift = 0
  for around in openings_around(@sheet.tokens, @sheet.cursor) {
    first = @sheet.in_first_copy(around + 1) - 1
    if first <= opening < closing_of(@sheet.tokens, first) { shift = around - first }
  }

  @select_inside(opening + shift)
}

// Returns the choices of the blank that's wholly selected.
pub fn Model.choices(self) -> List<Text> {
  (low, high) = @sheet.selected()
  if @last_key is :changed_row or low == 0 { return [] }
  :opening(field) = @sheet.tokens[low - 1].mark else return []
  if field.values.size > 1 and closing_of(@sheet.tokens, low - 1) == high {
    field.values
  } else {
    []
  }
}

pub fn Model.choose(edit self, is_next: Bool) {
  (low, high) = @sheet.selected()
  choices = if is_next { @choices() } else { @choices().reversed() }
  held = text_of(in_shown_case(@sheet.tokens[low..high]))
  choice = choices[((choices.find(held) else -1) + 1) % choices.size]
  @replace(low, high, letters(choice), (0, choice.size))
}

// Returns the next position to one side of the cursor. An accent goes with the letter before it.
fn Sheet.neighbor(self, is_forward: Bool) -> Int {
  var at = @cursor
  loop {
    at += if is_forward { 1 } else { -1 }
    if at <= 0 or at >= @tokens.size { return at.clamp(0, @tokens.size) }
    is_joined =
      @tokens[at].mark == :letter(accent) and @tokens[at - 1].mark is :letter(char) and char != '\n'
    if not is_joined { return at }
  }
}

pub fn Model.step(edit self, is_forward: Bool, is_selecting: Bool) {
  if is_selecting { return @select(@sheet.anchor, @sheet.neighbor(is_forward)) }
  (low, high) = @sheet.selected()
  target = if low == high { @sheet.neighbor(is_forward) } else if is_forward { high } else { low }
  @select(target, target)
}

pub fn Model.erase(edit self, is_forward: Bool) {
  var erased = copy @sheet
  if @sheet.anchor == @sheet.cursor { erased.anchor = @sheet.neighbor(is_forward) }
  (low, high) = erased.selected()
  if @sheet.anchor == @sheet.cursor {
    depth_change = edges_around(erased.tokens, erased.anchor).size
      - edges_around(erased.tokens, erased.cursor).size
    if low == high or depth_change < 0 { return }
    if depth_change > 0 { return @select(low, high) }
  }

  // Delete, straight after typing or erasing, leaves the word before it as it was.
  is_correction = text_of(erased.tokens[low..high]).char_list().first_items(1).any(is_wordlike)
    and not (is_forward and @last_key is :typed | :erased)
  touched = copy @touched
  @replace(low, high, [])
  @touched = if is_correction { touched + [@spot()] } else { touched }
  @last_key = :erased
}
