// Takes apart lines that ran together, because a line ending was lost.

// Returns the lines that the text is made of. That's just the text itself, unless a time has run
// into it.
pub fn split(text: Str) -> List<Str> {
  // Nothing is lost, and it's cut once for each time that runs in, just before that time.
  claim result.join("") == text
  claim result.size == 1 + range_list(0, text.size).count(at => time_runs_in(text, at))
  claim every i in 1..result.size {
    not result[i].is_empty() and time_runs_in(text, result[..i].join("").size)
  }

  var lines = List<Str>(), start = 0
  for at in 0..text.size {
    invariant lines.join("") == text.bytes[..start]
    invariant if not lines.is_empty() { start < at and time_runs_in(text, start) }
    invariant every i in 1..lines.size {
      not lines[i].is_empty() and time_runs_in(text, lines[..i].join("").size)
    }

    if time_runs_in(text, at) {
      lines.push(text[start..at])
      start = at
    }
  }

  lines.push(text[start..])
  lines
}

// A 0 stands for any digit, and the T for whatever may part a date from its time.
const time_shape = "0000-00-00T00:00:00"

// An event may quote a time, but it puts a space or a punctuation mark before it.
const before_quoted_time =
  ascii_set_where(c => c is '\t' | ' '..='~' and not c.is_letter() and not c.is_digit())

fn time_runs_in(text: [u8], at: Int) -> Bool {
  0 < at <= text.size - time_shape.size
    and text[at + 4] == '-'
    and not before_quoted_time.has(text[at - 1])
    and every i in 0..time_shape.size { fits(text[at + i], time_shape[i]) }
}

fn fits(byte: u8, shape: u8) -> Bool {
  match shape {
    '0' => byte.is_digit()
    'T' => byte is 'T' | 't' | ' '
    else => byte == shape
  }
}
