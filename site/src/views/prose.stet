// A tile's words, or a sentence that quotes them, in which a name such as "Column C" stays on one
// line.

// Returns what comes before the name of a row or a column, the name, and what comes after it.
fn around_name(words: Str) -> (Str, Str, Str)? {
  for noun in ["Row ", "Column "] {
    start = words.find_bytes(noun) else continue
    end = start + noun.size + 1
    return (words[..start], words[start..end], words[end..])
  }

  none
}

pub view Prose(words: Str) {
  if around_name(words) is some((before, name, after)) {
    // The key has new words drawn afresh, so that a screen reader announces all three parts.
    <span key={words}>{before}<span class="whole">{name}</span>{after}</span>
  } else {
    {words}
  }
}
