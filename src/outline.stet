// Checks that a snippet's sections are whole, and that each follows a blank that can be filled in.
import ./characters { comparable }
import ./template { Condition, Mistake, Prompt, Template }

// `part` is the position of the mark that's at fault.
pub data BadMark { part: Size, mistake: Mistake }

// The snippet, or one wording of the section whose `{#if}` is the part at `start`. `waiting` has
// the sections in it, at any depth, for whose blanks no copy has been found yet.
type Scope {
  start: Size = 0,
  is_else: Bool = false,
  mentioned: Set<Text> = Set(),
  waiting: List<(Size, Text)> = [],
}

pub fn check(template: Template) {
  if not template.parts.any(part => part is :mark(_)) { return }

  prompts = template.prompts()
  var scope = Scope {}, outer_scopes = List<Scope>()
  for at, part in template.parts {
    match part {
      :text(_) => {}
      :mention(mention) => scope.mentioned.add(mention.name)
      :mark(:if_mark(condition)) => {
        if unknown_value(condition, prompts) is some(value) {
          fail BadMark { part: at, mistake: :not_a_choice(condition.name, value) }
        }

        scope.waiting.push((at, condition.name))
        outer_scopes.push(replace(edit scope, Scope { start: at }))
      }
      :mark(:else_mark) => {
        if scope.is_else { fail BadMark { part: at, mistake: :second_else } }
        edit outer = outer_scopes.last() else fail BadMark { part: at, mistake: :stray_else }
        outer.waiting.append(scope.without_copies())
        scope = Scope { start: scope.start, is_else: true }
      }
      :mark(:end_mark) => {
        waiting = scope.without_copies()
        scope = outer_scopes.pop() else fail BadMark { part: at, mistake: :stray_end }
        scope.waiting.append(waiting)
      }
    }
  }

  if not outer_scopes.is_empty() { fail BadMark { part: scope.start, mistake: :no_end } }
  if scope.without_copies().first() is some((part, name)) {
    fail BadMark { part, mistake: :no_copy(name) }
  }
}

fn Scope.without_copies(self) -> List<(Size, Text)> {
  @waiting.filter(((_, name)) => not @mentioned.has(name))
}

// Returns a value that's none of the blank's choices, if it has choices.
fn unknown_value(condition: Condition, prompts: Map<Text, Prompt>) -> Text? {
  choices = (try prompts.get(condition.name)).values.map(choice => comparable(choice))
  if choices.size <= 1 { return none }
  condition.values.first_where(value => not choices.has(comparable(value)))
}
