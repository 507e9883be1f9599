// Which names a file may have, and when two are the same.
//
// A gamer picks a file by its name, so a new one has to be readable, and mustn't read as another of
// the same kind. Names that were stored under looser rules keep working, so there are two levels:
//
//                   may be       is unique by
//   a stored name   `FileName`   `key`
//   a new name      `NewName`    `visible_key`
import unicode

pub type FileName = Text
  where not unicode.trim(it).is_empty() and it.char_count() <= 100, "must have 1 to 100 characters",
    not it.char_list().any(c => c.is_unsafe_to_print()), "can't have control characters"

pub type NewName = FileName
  where not visible_part(it).is_empty(), "must have a visible character",
    not it.char_list().any(is_blank_symbol), "can't have a blank symbol or a Hangul filler"

// Names have the same key if they differ only by case, by how an accent is encoded, or by spaces at
// their ends.
pub fn key(name: Str) -> Text { unicode.name_key(name) }

// This also ignores invisible characters, and how the words are spaced. Letters that only look
// alike still make different names.
pub fn visible_key(name: Str) -> Text { key(visible_part(name)) }

// A name as the gamer reads it, with no invisible characters and one space between its words.
fn visible_part(name: Str) -> Text {
  shown = unicode.split_where(name, c => unicode.is_default_ignorable(c)).join("")
  unicode.words(shown).join(" ")
}

// The blank Braille pattern, the null notehead and the Hangul fillers. Some fonts draw these as a
// space and others as nothing, so there's no one way to compare names that have them.
fn is_blank_symbol(c: Char) -> Bool {
  c is '\u{2800}' | '\u{1d159}' | '\u{115f}' | '\u{1160}' | '\u{3164}' | '\u{ffa0}'
}
