// Names and draws all of a cloth's pictures: one of the whole cloth, and a close-up of each strip.
import unicode
import ./close_up
import ./loom { Cloth, Count }
import ./picture

// The names of the pictures' files. The close-ups are in the order of the cloth's strips.
pub data Names { cloth: Text, close_ups: List<Text> }

pub data File { name: Text, contents: List<u8> }
pub data Pictures { cloth: File, close_ups: List<File> }

pub fn Names.all(self) -> List<Text> { [@cloth] + @close_ups }

// Each strip has a close-up, under that strip's own name.
pub spec fn Names.are_for(self, cloth: Cloth) -> Bool {
  @cloth == "cloth.png"
    and @close_ups.size == cloth.strips().size
    and every at, strip in cloth.strips() {
      is_named_for(@close_ups[at], strip.name, [@cloth] + @close_ups[..at])
    }
}

// A close-up gets a number only if its plain name is taken, as that of `band` is by `Band`.
spec fn is_named_for(file_name: Str, strip_name: Str, earlier: [Text]) -> Bool {
  plain = "strip-{strip_name}.png"
  is_taken = plain.size <= Size.max_items()  // A proof's text has no limit, but name_key's does.
    and any other in earlier { unicode.name_key(other) == unicode.name_key(plain) }
  if is_taken { file_name.starts_with("strip-{strip_name}-") } else { file_name == plain }
}

pub fn names_for(cloth: Cloth) -> Names {
  claim result.are_for(cloth)

  // No picture replaces another, even on a disk that ignores capitals.
  claim ([result.cloth] + result.close_ups).all_distinct(name => unicode.name_key(name))

  var names = Names { cloth: "cloth.png", close_ups: [] }
  var taken = names.all()
  for strip in cloth.strips() {
    invariant taken == names.all()

    name = close_up_name(strip.name, taken)
    taken.push(name)
    names.close_ups.push(name)
  }

  names
}

// The number follows a hyphen, which can't be part of a strip's name.
fn close_up_name(strip_name: Str, earlier: [Text]) -> Text {
  claim is_named_for(result, strip_name, earlier)
  claim every other in earlier { unicode.name_key(other) != unicode.name_key(result) }

  var name = "strip-{strip_name}.png", number = 1
  while earlier.any(other => unicode.name_key(other) == unicode.name_key(name)) {
    number += 1
    name = "strip-{strip_name}-{number}.png"
  }

  name
}

// Whether a PNG can hold each of the pictures.
pub fn fits(cloth: Cloth, zoom: Count?) -> Bool {
  picture.fits(cloth, zoom) and cloth.strips().all(strip => close_up.fits(strip))
}

// This can take minutes, so call it after everything that could find a mistake.
pub fn draw(cloth: Cloth, zoom: Count?, names: Names) -> Pictures {
  proved require fits(cloth, zoom), names.are_for(cloth)
  claim result.cloth.name == names.cloth and result.cloth.contents == picture.draw(cloth, zoom)
  claim result.close_ups.size == cloth.strips().size
  claim every at, strip in cloth.strips() {
    result.close_ups[at].name == names.close_ups[at]
      and result.close_ups[at].contents == close_up.draw(strip, cloth.yarns)
  }

  whole = File { name: names.cloth, contents: picture.draw(cloth, zoom) }
  var close_ups = List<File>()
  for at, strip in cloth.strips() {
    close_ups.push(File { name: names.close_ups[at], contents: close_up.draw(strip, cloth.yarns) })
  }

  Pictures { cloth: whole, close_ups }
}
