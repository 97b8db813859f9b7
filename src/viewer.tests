// A plain model of how a viewer lays out one line by Unicode's bidirectional rules (UAX 9). It
// knows only the characters that the tests use, and leaves out the rules on brackets and on signs
// in numbers.

pub const mark = "\u{200e}"

// How the viewer chooses a line's own direction.
pub type Base = left_to_right | by_first_letter

type Class = left | right | digit | arabic_digit | neutral

fn class_of(c: Char) -> Class {
  match c {
    'a'..='z' | 'A'..='Z' | '\u{200e}' => :left
    '\u{5d0}'..='\u{5ea}' | '\u{621}'..='\u{64a}' | '\u{fb50}' | '\u{fefb}' => :right
    '\u{7ca}' | '\u{10900}' | '\u{1e900}' => :right  // N'Ko, Phoenician and Adlam
    '0'..='9' => :digit
    '\u{660}'..='\u{669}' => :arabic_digit
    else => :neutral
  }
}

// What the viewer shows, from the left.
pub fn shown(line: Str, base: Base) -> Text {
  chars = line.replace(mark, "").char_list()
  order(line, base).map(at => "{chars[at]}").join("")
}

// The position of each visible character, in the order that they're shown from the left.
pub fn order(line: Str, base: Base) -> List<Int> {
  chars = line.char_list()
  levels = levels_of(chars.map(class_of), base)
  var laid_out = List<(Int, Int?)>(), visible = 0
  for at, c in chars {
    is_visible = "{c}" != mark
    laid_out.push((levels[at], if is_visible { visible } else { none }))
    visible += Int(is_visible)
  }

  for level in [2, 1] {
    laid_out = laid_out
      .chunks_by(each => each.0 >= level)
      .flat_map(run => if run[0].0 >= level { run.reversed() } else { copy run })
  }

  laid_out.filter_map(each => each.1)
}

// Characters at an odd level run from right to left.
fn levels_of(classes: [Class], base: Base) -> List<Int> {
  first_letter = classes.first_where(class => class is :left | :right)
  own: Class = if base is :by_first_letter and first_letter == :right { :right } else { :left }

  var resolved = List<Class>(), last_letter = own
  for class in classes {
    if class is :left | :right { last_letter = class }
    resolved.push(if class is :digit and last_letter is :left { :left } else { class })
  }

  List.filled_by(resolved.size, at => {
    var class = resolved[at]
    if class is :neutral {
      before = side_of(resolved[..at].last_where(each => each is not :neutral) else own)
      after = side_of(resolved[at..].first_where(each => each is not :neutral) else own)
      class = if before == after { before } else { own }
    }

    if class is :right { 1 } else if class is :left and own is :left { 0 } else { 2 }
  })
}

// To the spaces beside it, a number that doesn't follow left-to-right text is right-to-left.
fn side_of(class: Class) -> Class {
  if class is :left { :left } else { :right }
}
