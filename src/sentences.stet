// What the edges of a comment's line say about its sentence.

// The marks that join or group conditions count as words.
pub fn has_words(line: [u8]) -> Bool {
  line.any(byte => byte.is_letter() or byte.is_digit() or byte >= 128 or byte is '&' | '(' | ')')
    or line == "||".bytes
}

pub fn is_finished(line: [u8]) -> Bool { line.last() is some('.' | '!' | '?') }

// Whether one sentence plainly spans these two lines. That outweighs the layout, since leaving a
// line out could drop part of the condition.
pub fn spans(previous: [u8], next: [u8]) -> Bool { ends_midway(previous) or starts_midway(next) }

pub fn ends_midway(line: [u8]) -> Bool { line.ends_with(",") or is_linking(line.words().last()) }
pub fn starts_midway(line: [u8]) -> Bool { is_linking(line.words().first()) }

const linking_words: List<Str> = [
  "and", "or", "but", "only", "once", "when", "if", "unless", "until", "after", "provided",
]

fn is_linking(word: [u8]?) -> Bool {
  word is some(bytes) and linking_words.any(linking => linking.bytes == bytes)
}
