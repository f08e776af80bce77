// Each list is one letter, in every case, and with its accent typed in more than one way.
const letters: List<List<Text>> = [
  ["i", "I", "İ", "ı", "I\u{307}", "i\u{307}"],
  ["í", "Í", "I\u{301}", "İ\u{301}", "ı\u{301}"],
  ["į", "Į", "İ\u{328}", "ı\u{328}"],
  ["z", "Z"],
  ["ż", "Ż", "z\u{307}"],
  ["ğ", "Ğ", "G\u{306}"],
]

// Every word of two letters, in each of its spellings, with a number that's the same for those.
pub fn spelled_words() -> List<(Int, Text)> {
  var words = List<(Int, Text)>()
  for i, firsts in letters {
    for j, seconds in letters {
      for first in firsts {
        for second in seconds { words.push((i * letters.size + j, first + second)) }
      }
    }
  }

  words
}

test "two names are the same just if their letters are, however they're typed" {
  keyed = spelled_words().map(((word, spelling)) => (word, key(spelling)))
  for (word, own_key) in keyed {
    expect keyed.all(((other, other_key)) => (other == word) == (other_key == own_key))
  }
}
