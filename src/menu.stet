// The menu that Ctrl-] opens, and what each key does in each of its states.
import extra/tui { Event }

// What the menu does only once it's confirmed.
pub table Action | key: Char | label: Str   | question: Str {
  relearn        | 'r'       | "relearn"    | " Forget all the usual shares? y yes · Esc no "
  drop_stale     | 'd'       | "drop stale" | " Drop stale panels and their shares? y yes · Esc no "
}

pub fn Action.event(self) -> Event { :key(:char(@key), :plain) }

const action_hints: Text = Action.all.map(action => "{action.key} {action.label}").join(" · ")
const open_hint: Text = " ↑↓ PgUp PgDn · {action_hints} · Esc back "

// `lines_back` is how far the console's window is scrolled back.
pub type Menu = closed | open(lines_back: Size) | asking(Action, lines_back: Size)

// What's left for the session to do about a key.
pub type Response =
  | nothing
  | send                // The key is for the console.
  | send_after(Action)  // So was the action's own, which began a command with the menu left open.
  | confirmed(Action)

// A page is `page_lines` long, and the console's window can go back by `scrollback` lines.
pub fn Menu.respond(edit self, event: Event, page_lines: Int, scrollback: Size) -> Response {
  match self {
    :closed => {
      if event is not :key(:char(']'), :ctrl) { return :send }
      self = :open(0)
    }
    :open(lines_back) => match event {
      :key(:up, _) => @scroll(1, scrollback)
      :key(:down, _) => @scroll(-1, scrollback)
      :key(:page_up, _) => @scroll(page_lines, scrollback)
      :key(:page_down, _) => @scroll(-page_lines, scrollback)
      :key(:escape, _) => self = :closed
      else => if Action.all.first_where(each => each.event() == event) is some(action) {
        self = :asking(action, lines_back)
      } else {
        // Anything else is for the console, which is how to send it a Ctrl-].
        self = :closed
        return :send
      }
    }
    :asking(action, _) => {
      self = :closed
      if event is :key(:char('y'), :plain) { return :confirmed(action) }
      if event is not :key(:escape, _) { return :send_after(action) }
    }
  }

  :nothing
}

pub fn Menu.lines_back(self) -> Size {
  match self {
    :closed => 0
    :open(lines_back) | :asking(_, lines_back) => lines_back
  }
}

// Goes this many lines further back, or forward if that's negative.
pub fn Menu.scroll(edit self, lines: Int, scrollback: Size) {
  lines_back = (@lines_back() + lines).clamp(0, scrollback)
  self = match self {
    :closed => :closed
    :open(_) => :open(lines_back)
    :asking(action, _) => :asking(action, lines_back)
  }
}

// What it shows on the rule under the gauges. It's none while the menu is closed.
pub fn Menu.text(self) -> Str? {
  match self {
    :closed => none
    :open(_) => open_hint
    :asking(action, _) => action.question
  }
}

// What it's asking about, for claims.
pub spec fn Menu.asked(self) -> Action? {
  if self is :asking(action, _) { action } else { none }
}
