// The quotes that a name may have. Three rules look at them, and each takes a different set.

// Any quote may stand at either end of a quotation, so the two ends needn't match.
pub fn is_any(c: Char) -> Bool { c is '\'' | '‘' | '’' | '"' | '“' | '”' }

// A word that begins with one of these is a clone's name, and no part of the grex before it. A
// closing double quote begins nothing, but a closing single one may be an apostrophe.
pub fn can_begin_clone(c: Char) -> Bool { c is '\'' | '‘' | '’' | '"' | '“' }

// Only a single quote may follow the genus directly. So Vanda 'Blue Moon' is a name, and Vanda
// "Blue Moon" isn't.
pub fn can_begin_epithet(c: Char) -> Bool { c is '\'' | '‘' | '’' }
