// The name of an apartment, an area, a door or a panel. It's always one word of the protocol.
pub type Name = Text where is_name(it), "must be 1 to 32 lower-case letters, digits or hyphens"

fn is_name(text: Str) -> Bool {
  1 <= text.size <= 32 and text.bytes.all(byte => byte is 'a'..='z' | '0'..='9' | '-')
}
