// A mistake in one of the curator's tables, and where it is.

pub data Place { file: Text, line: Int }

pub data BadInput { place: Place, message: Text }

pub fn Place.mistake(self, message: Str) -> BadInput { BadInput { place: self, message } }

pub fn BadInput.describe(self) -> Text { "{@place.file}, line {@place.line}: {@message}" }
