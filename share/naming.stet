// What it means for two names to be the same.
import unicode

// A name in one standard form, for comparing. Capitals make no difference, and nor does whether an
// apostrophe is a keyboard's or a word processor's.
pub fn key(name: Str) -> Text { unicode.name_key(name.replace("’", "'").replace("‘", "'")) }
