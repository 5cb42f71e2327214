// The patterns of `--same`, each of which stands for several files' names.

pub type Wildcard { before: Text, after: Text }

// Returns none unless the text has exactly one `*`.
pub fn parse(text: Str) -> Wildcard? {
  (before, rest) = text.cut('*')
  after = try rest
  if after.has('*') { none } else { Wildcard { before, after } }
}

pub fn Wildcard.text(self) -> Text { "{@before}*{@after}" }

pub fn Wildcard.matches(self, name: Str) -> Bool {
  rest = name.strip_prefix(@before) else return false
  middle = rest.strip_suffix(@after) else return false
  not middle.is_empty() and not middle.has('/')
}

// Returns the pattern that this name goes by, if any does match it.
pub fn first_match(wildcards: [Wildcard], name: Str) -> Text? {
  (try wildcards.first_where(wildcard => wildcard.matches(name))).text()
}
