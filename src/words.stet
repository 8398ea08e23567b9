// Finds the words in a text, for the parser and for the check on spoilers.

// The word, which is in lower case, is in the text in either case, with no letter on either side.
pub spec fn has_word(text: [u8], word: [u8]) -> Bool {
  any at in 0..text.size { is_word_at(text, word, at) }
}

spec fn is_word_at(text: [u8], word: [u8], at: Int) -> Bool {
  end = at + word.size
  0 <= at < end <= text.size
    and (at == 0 or not text[at - 1].is_letter())
    and (end == text.size or not text[end].is_letter())
    and every i in at..end {
      text[i].is_letter() and text[i].lower_ascii() == word[i - at]
    }
}

// Splits text into runs of letters, in lower case.
pub fn words_of(text: Str) -> List<Text> {
  claim every word in result { has_word(text, word) }
  claim every word: Text {
    if has_word(text, word) { result.has(word) }
  }

  var words = List<Text>(), word = ""
  for at in 0..text.size + 1 {
    // `word` holds the run of letters that ends here.
    spec start = at - word.size

    invariant at > text.size or start >= 0 and (start == 0 or not text[start - 1].is_letter())
    invariant at > text.size or every i in start..at {
      text[i].is_letter() and text[i].lower_ascii() == word[i - start]
    }

    if at < text.size and text[at].is_letter() {
      word.push(text[at].lower_ascii())
    } else if not word.is_empty() {
      words.push(replace(edit word, ""))
    }
  }

  words
}

test words_of {
  "  Take the IRON key, please!" => ["take", "the", "iron", "key", "please"]
  "caf\u{e9}s, Maud's 2nd"       => ["caf", "s", "maud", "s", "nd"]
  "?!"                           => []
}
