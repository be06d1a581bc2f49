// What several routes read from a request.

pub type Name = Text where 1 <= it.char_count() <= 100 and not it.is_blank()
