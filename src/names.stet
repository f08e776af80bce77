// Compares the names that people type: launch sites, and columns' titles.
import unicode

const dot_above: Char = '\u{307}'

// Two spellings with the same key are the same name. Case is ignored, and accents count. But i, I,
// İ and ı are one letter, because Turkish pairs them differently from other languages.
//
// Sites' keys are saved, so a change to this needs a migration.
pub fn key(name: Str) -> Text {
  // This leaves ı as it is, and turns İ into an i and a dot above.
  folded = unicode.name_key(name)
  if not folded.chars.any(c => c == 'ı' or c == dot_above) { return folded }

  var plain = "", is_on_i = false
  for c in unicode.nfd(folded.replace("ı", "i")).chars {
    is_accent = c is '\u{300}'..='\u{36f}'
    if not is_accent { is_on_i = c == 'i' }
    if not (is_on_i and c == dot_above) { plain.push_char(c) }
  }

  unicode.nfc(plain)
}
