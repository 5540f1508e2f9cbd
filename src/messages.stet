// Decides whether a version's error has the same wording as the original's.
//
// One statement can raise one class of error for several reasons, and a partner shouldn't be sent
// after the wrong one. So a message's words have to stay, though the data that it quotes may
// shrink.
import ./runner { Crash }

pub fn is_same(original: Crash, crash: Crash) -> Bool {
  claim if crash.kind == original.kind { result == reads_alike(original, crash) }

  if could_be_from_cut(original) or could_be_from_cut(crash) {
    return crash.message == original.message
  }

  words = opening(original.message)
  if opening(crash.message) != words { return false }

  not words.is_empty() or ending(crash.message) == ending(original.message)
}

// Cutting code causes these errors by itself, and it's their names and types that tell them apart.
fn could_be_from_cut(crash: Crash) -> Bool {
  ["NameError", "UnboundLocalError", "AttributeError", "TypeError"].has(crash.kind)
    and not crash.is_own_raise
}

const starts_data = ascii_set(`0123456789-:'"([{<`)
const ends_data = ascii_set(`0123456789-:'"([{<)]}>`)

// Returns all that comes before the message's first piece of data.
fn opening(message: [u8]) -> [u8] {
  claim message.starts_with(result) and every byte in result { not is_data(byte) }
  claim result.size == message.size or is_data(message[result.size])

  message[..message.find_in(starts_data) else message.size]
}

// Returns all that follows the message's last piece of data.
fn ending(message: [u8]) -> [u8] {
  claim message.ends_with(result) and every byte in result { not is_data_or_closes(byte) }
  claim result.size == message.size or is_data_or_closes(message[message.size - result.size - 1])

  last = message.find_last_where(byte => ends_data.has(byte)) else return message
  message[last + 1..]
}

// The rule in README.md, stated apart from `is_same` so that one slip can't change both.
pub spec fn reads_alike(original: Crash, crash: Crash) -> Bool {
  if original.kind is "NameError" | "UnboundLocalError" | "AttributeError" | "TypeError"
      and not (original.is_own_raise and crash.is_own_raise) {
    return crash.message == original.message
  }

  opening(crash.message) == opening(original.message)
    and if opening(original.message).is_empty() {
      ending(crash.message) == ending(original.message)
    }
}

spec fn is_data(byte: u8) -> Bool {
  byte is '0'..='9' | '\'' | '"' | '(' | '[' | '{' | '<' | ':' | '-'
}

spec fn is_data_or_closes(byte: u8) -> Bool { is_data(byte) or byte is ')' | ']' | '}' | '>' }
