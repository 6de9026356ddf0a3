// A mistake in a description or an old keymap. The reader of the file adds where it is.
pub data Mistake { message: Text }
