// Which texts of plan.json are the editor's own, and so may be replaced. There are at most two: the
// one that it loaded or last saved, and that of a save that hasn't finished, since a save can fail
// after it has replaced the file.

pub type OwnTexts {
  // What the file should hold. A new folder has none until its first edit. Wanting a text doesn't
  // make it the editor's own.
  pub readonly wanted: Frozen<Text>?,
  saved: Frozen<Text>?,
  unfinished: Frozen<Text>? = none,
}

// `loaded` is what the file held when it was opened, or none in a new folder.
pub fn OwnTexts.new(loaded: Frozen<Text>?) -> OwnTexts {
  OwnTexts { wanted: loaded, saved: loaded }
}

pub fn OwnTexts.want(edit self, take text: Text) { @wanted = Frozen.of(text) }

pub fn OwnTexts.begin_save(edit self) { @unfinished = @wanted }

pub fn OwnTexts.finish_save(edit self) { @saved = @unfinished.take() }

pub fn OwnTexts.has_unfinished_save(self) -> Bool { @unfinished is not none }

// Returns whether the text that was found in the file is the editor's own. If it's an unfinished
// save's, that becomes the last one saved, so it's still known once the next save has begun.
pub fn OwnTexts.recognize(edit self, found: [u8]) -> Bool {
  if @unfinished?.bytes == found { @saved = @unfinished }
  @saved?.bytes == found
}
