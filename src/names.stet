// How objects, sites and awards are named.

// The organizer chooses ids. They have no capitals, so that "M31" and "m31" can't be two objects.
pub type Id = Text where is_id(it), "must be 1 to 40 small letters, digits, - or _"

pub type Name = Text
  where 1 <= it.size <= 200 and not it.is_blank(), "must be 1 to 200 bytes of text"

pub fn is_id(text: Str) -> Bool {
  1 <= text.size <= 40 and text.bytes.all(byte => byte is 'a'..='z' | '0'..='9' | '-' | '_')
}

expect is_id("ngc-224") and not is_id("M31") and not is_id("") and not is_id("a/b")
