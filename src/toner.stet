// The words that every part of the service uses about toner.
import json { Json }
import sql { Row }

pub type Color = black | cyan | magenta | yellow
pub Color is Json
pub Color is Row

// A kind of cartridge, by its part number. Only capitals are allowed, so that one part can't be
// stocked under two spellings.
pub type Sku = Text
  where 1 <= it.size <= 40 and it.bytes.all(c => c is 'A'..='Z' | '0'..='9' | '-' | '.' | '_'),
    "must be up to 40 capitals, digits, dashes, dots and underscores"

// How many pages the maker says that a full cartridge prints.
pub type RatedPages = Int where 1 <= it <= 10_000_000

// How full a cartridge is, in points from 0 to 100.
pub type Level = Int where 0 <= it <= 100

// A printer's page counter, or how far that has moved between two readings.
pub type PageCount = Int where 0 <= it <= 10_000_000_000
