// Finds the close-ups in the weavers' folder that aren't part of the cloth that was just saved.
import io
import system
import unicode

// What to tell the user about them, a line each. `saved` has the names of the cloth's pictures.
pub fn notes(folder: Path, saved: [Text]) -> List<Text> {
  listed = io.list_names(folder)
  saved_as = saved.filter_map(name => name_as_listed(name, listed, folder))
  among(listed, saved_as).map(name => "{name} isn't part of this cloth")
}

// Of the names in a folder, those that could pass for a close-up, but weren't saved with the cloth.
fn among(listed: [Text], saved: [Text]) -> List<Text> {
  // Each close-up in the folder was saved or is a leftover, and never both.
  claim every name in listed {
    if name.starts_with("strip-") and name.ends_with(".png") { result.has(name) != saved.has(name) }
  }

  claim every name in result { listed.has(name) }

  listed
    .filter(name => name.starts_with("strip-") and name.ends_with(".png") and not saved.has(name))
    .sorted_by(name => system.raw_name_bytes(name))
}

// A disk that ignores capitals may go on listing a file under those that it had before it was
// saved.
fn name_as_listed(saved: Str, listed: [Text], folder: Path) -> Text? {
  if listed.has(saved) { return saved }
  alike = listed.filter(name => unicode.name_key(name) == unicode.name_key(saved))
  if alike.size == 1 { return alike[0] }

  // Some disks only ignore some letters' capitals. A link to the file isn't the file.
  opened = io.Folder.open_to_read(folder)
  file = try opened.stat(saved)
  alike.first_where(name => opened.stat(name) is some(other) and other.is_same_file(file))
}
