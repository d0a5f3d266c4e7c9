// A declaration that has been checked, and is ready to write files.
import ./checking { BadLayout }
import ./layouts { FileLayout }

pub type Format { file: FileLayout }

// Fails with every mistake in the declaration.
pub fn Format.new(take file: FileLayout) -> Format fails BadLayout {
  mistakes = checking.find_mistakes(file)
  if not mistakes.is_empty() { fail BadLayout { mistakes } }
  Format { file }
}
