// The two languages of a notice, and a value that's kept once for each.
import json { Json }

pub table Language | code: Literal | direction: Literal {
  english          | "en"          | "ltr"
  arabic           | "ar"          | "rtl"
}

pub table Language.other(self) -> Language {
  :english => :arabic
  :arabic  => :english
}

pub data Both<T> { english: T, arabic: T }
pub Both<T: Json> is Json

pub fn Both.get(self, language: Language) -> read T {
  match language {
    :english => @english
    :arabic => @arabic
  }
}

pub fn Both.set(edit self, language: Language, take value: T) {
  match language {
    :english => @english = value
    :arabic => @arabic = value
  }
}

pub fn for_both<T>(make: fn(Language) -> T) -> Both<T> {
  Both { english: make(:english), arabic: make(:arabic) }
}

pub fn texts(english: Str, arabic: Str) -> Both<Text> { Both<Text> { english, arabic } }
