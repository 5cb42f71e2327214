// The wildcards of `--same`, each of which stands for several files' names.

pub type Wildcard { pub readonly text: Text, before: Text, after: Text }

// Returns none unless the text has exactly one `*`.
pub fn parse(text: Str) -> Wildcard? {
  claim (result is not none) == (text.bytes.count(byte => byte == '*') == 1)
  claim if result is some(found) { text.bytes == found.before.bytes + ['*'] + found.after.bytes }
  claim if result is some(found) { found.text == text }

  (before, rest) = text.cut('*')
  after = try rest
  if after.has('*') { none } else { Wildcard { text, before, after } }
}

pub fn Wildcard.matches(self, name: Str) -> Bool {
  claim result
    == (name.size > @before.size + @after.size
      and name.starts_with(@before)
      and name.ends_with(@after)
      and not name.bytes[@before.size..name.size - @after.size].has('/'))

  rest = name.strip_prefix(@before) else return false
  middle = rest.strip_suffix(@after) else return false
  not middle.is_empty() and not middle.has('/')
}

// Returns the wildcard that this name goes by, if any does match it.
pub fn first_match(wildcards: [Wildcard], name: Str) -> Str? {
  claim (result is none) == every each in wildcards { not each.matches(name) }
  claim if result is some(text) {
    any at in 0..wildcards.size {
      wildcards[at].matches(name)
        and wildcards[at].text == text
        and every earlier in wildcards[..at] { not earlier.matches(name) }
    }
  }

  (try wildcards.first_where(wildcard => wildcard.matches(name))).text
}
