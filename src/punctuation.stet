// Tells punctuation from the apostrophes that are part of a word, as in Hausa's 'yan and jama'a.

import unicode

// Any of these may have been typed for an apostrophe. A word processor curls one to ’, or to ‘ at
// the start of a word, and ʼ is Unicode's letter for it.
pub fn may_be_apostrophe(c: Char) -> Bool { may_close_quote(c) or c is '‘' | 'ʼ' }

// These apostrophes are part of a word, unless they come after punctuation and so close a quote.
pub fn may_close_quote(c: Char) -> Bool { c is '\'' | '’' }

// A ‘ is punctuation, since it usually opens a quote.
pub fn is_punctuation(c: Char) -> Bool {
  unicode.is_punctuation_or_symbol(c) and not may_close_quote(c)
}

pub fn ends_clause(text: Str) -> Bool {
  is_punctuation(without_closing_quote(text).char_list().last() else return true)
}

fn without_closing_quote(text: Str) -> Str {
  (rest, _) = unicode.split_suffix_where(text, c => may_close_quote(c))
  if rest.char_list().last() is some(c) and is_punctuation(c) { rest } else { text }
}
