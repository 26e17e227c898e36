// Walks the parentheses and square brackets in a text, and takes either kind to close either.
//
// The four walks agree unless brackets are nested, and there they have to stay different. Topics
// and names are saved in the forms that the first two give, and the others need to see every level.
//
//   Walk              Is used for          In "a (b [c] d) e"
//   separate          topics and choices   finds only "c", drops "b" and leaves "d" outside
//   without_innermost running totals       asks only about "c", and keeps the rest as it is
//   outside           a question's role    leaves only "a" and "e"
//   extract_parts     ways out             asks about "c", and then about "b [c] d"

// What's inside each pair.
pub fn asides(text: Str) -> List<Text> { separate(text).1 }

pub fn without_asides(text: Str) -> Text { separate(text).0.words().list().join(" ") }

fn separate(text: Str) -> (Text, List<Text>) {
  var outside = "", found = List<Text>(), open: Text? = none
  for char in text.chars {
    if char is '(' | '[' {
      open = ""
    } else if char is ')' | ']' {
      if open.take() is some(aside) { found.push(aside) }
    } else if edit open is some(aside) {
      aside.push_char(char)
    } else {
      outside.push_char(char)
    }
  }

  (outside, found)
}

// Drops the pairs that hold no others and whose text `is_dropped`, with the spaces before them.
pub fn without_innermost(text: Str, is_dropped: fn(Str) -> Bool) -> Text {
  var kept = "", opened_at: Size? = none
  for char in text.chars {
    if char is '(' | '[' { opened_at = kept.size }
    if char is ')' | ']' and opened_at.take() is some(at) and is_dropped(kept[at + 1..]) {
      kept.truncate(kept[..at].trim_end().size)
    } else {
      kept.push_char(char)
    }
  }

  kept.trim()
}

// Blanks out the brackets and all that they hold.
pub fn outside(text: Str) -> Text {
  var kept = "", depth = 0
  for char in text.chars {
    if char is '(' | '[' { depth += 1 }
    kept.push_char(if depth == 0 { char } else { ' ' })
    if char is ')' | ']' and depth > 0 { depth -= 1 }
  }

  kept
}

// A bracket's parts are set off by commas or semicolons. This takes out those that `parse` accepts,
// and returns the text as it would be written without them.
pub fn extract_parts<T: Owned>(text: Str, parse: fn(Str) -> T?) -> (Text, List<T>) {
  var rest = "", found = List<T>()

  // For each bracket that's open, where its latest part begins in `rest`.
  var starts = List<Size>()
  for char in text.chars {
    if char is ',' | ';' | ')' | ']'
        and starts.last() is some(start)
        and parse(rest[start..]) is some(part) {
      found.push(part)

      // One separator goes with it, or the brackets if it's all that they hold.
      rest.truncate(start)
      if char is ',' | ';' { continue }
      if rest.pop() is some('(' | '[') {
        _ = starts.pop()
        rest.truncate(rest.trim_end().size)
        continue
      }
    }

    rest.push_char(char)
    match char {
      '(' | '[' => starts.push(rest.size)
      ',' | ';' => if edit starts.last() is some(start) { start = rest.size }
      ')' | ']' => _ = starts.pop()
      else => {}
    }
  }

  (rest, found)
}

pub const marks = ascii_set("()[]")

// Whether the text ends inside parentheses or brackets.
pub fn is_open(text: Str) -> Bool {
  text.bytes.last_where(byte => marks.has(byte)) is some('(' | '[')
}

// Cuts at the first separator where no bracket `is_open`.
pub fn cut_outside(text: Str, separator: Str) -> (Str, Str)? {
  var from = 0
  loop {
    at = from + try text[from..].find_bytes(separator)
    if not is_open(text[..at]) { return (text[..at], text[at + separator.size..]) }
    from = at + 1
  }
}
