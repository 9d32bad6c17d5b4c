// Takes apart lines that ran together, because a line ending was lost.
import unicode

// Returns the lines that the text is made of. That's just the text itself, unless a time has run
// into it.
pub fn split(text: Str) -> List<Str> {
  // Nothing is lost, and it's cut once for each time that runs in, just before that time.
  claim result.join("") == text
  claim result.size == 1 + range_list(0, text.size).count(at => time_runs_in(text, at))
  claim every i in 1..result.size {
    not result[i].is_empty() and time_runs_in(text, result[..i].join("").size)
  }

  var lines = List<Str>(), start = 0
  for at in 0..text.size {
    invariant lines.join("") == text.bytes[..start]
    invariant if not lines.is_empty() { start < at and time_runs_in(text, start) }
    invariant every i in 1..lines.size {
      not lines[i].is_empty() and time_runs_in(text, lines[..i].join("").size)
    }

    if time_runs_in(text, at) {
      lines.push(text[start..at])
      start = at
    }
  }

  lines.push(text[start..])
  lines
}

// A 0 stands for any digit, and the T for whatever may part a date from its time.
const time_shape = "0000-00-00T00:00:00"

fn time_runs_in(text: Str, at: Int) -> Bool {
  0 < at <= text.size - time_shape.size
    and text[at + 4] == '-'
    and (every i in 0..time_shape.size { fits(text[at + i], time_shape[i]) })
    and not can_quote_time(text[..at])
}

// An event may quote a time, but it puts a space, a punctuation mark or a symbol before it. U+FFFD
// is a symbol too, but it stands for something garbled.
fn can_quote_time(before: Str) -> Bool {
  var rest = before
  c = rest.next_back() else return false
  c is ' ' | '\t' or (unicode.is_punctuation_or_symbol(c) and c != '\u{fffd}')
}

fn fits(byte: u8, shape: u8) -> Bool {
  match shape {
    '0' => byte.is_digit()
    'T' => byte is 'T' | 't' | ' '
    else => byte == shape
  }
}
