// Matches words against lists of names, for the modules that find a line's values.

pub const digits = ascii_set("0123456789")
pub const letters = ascii_set_where(c => c is 'a'..='z' | 'A'..='Z')

// How a word has to be written, to count as a name in a list.
pub type Case = as_listed | capitals | any_case

pub fn spells(word: [u8], name: [u8], case: Case) -> Bool {
  match case {
    :as_listed => word == name
    :capitals => word.equals_no_case_ascii(name) and word.all(byte => byte is not 'a'..='z')
    :any_case => word.equals_no_case_ascii(name)
  }
}

pub fn is_one_of(word: [u8], names: [Text], case: Case = :as_listed) -> Bool {
  names.any(name => spells(word, name, case))
}

// Whether the word is a start of one of the names, or the whole of it.
pub fn starts_one_of(word: [u8], names: [Text], case: Case = :as_listed) -> Bool {
  names.any(name => spells(word, name.bytes.first_items(word.size), case))
}

pub fn is_digit_at(line: [u8], at: Int) -> Bool { line.get(at) is some('0'..='9') }
