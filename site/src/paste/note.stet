// What the form says was assumed or left out. A note is a warning unless it's known to be harmless.
pub data Note { text: Text, is_harmless: Bool = false }
