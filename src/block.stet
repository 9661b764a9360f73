// Reads the braces and the keys of a block of `key = value` lines, such as a strip or the cloth.
import ./reader { Reader }

// A block that's being read. K has a case for each key, which is spelled as in the design. `title`
// is what a message calls the block, and `start` is where it begins.
pub type Block<K: Key + Copy + Shown> { title: Text, start: Size, keys: List<K>, seen: Set<K> }

pub fn open<K: Key + Copy + Shown>(
  edit input: Reader,
  title: Str,
  start: Size,
  keys: [K],
) -> Block<K> {
  input.need("\{")
  Block { title, start, keys, seen: Set() }
}

// Reads the `key =` that begins the next line, or returns none at the closing brace.
pub fn Block.next_key(edit self, edit input: Reader) -> K? {
  input.skip_blank_lines()
  if input.eat("}") { return none }
  start = input.position()
  name = input.name() else ""
  key = @keys.first_where(each => "{each}" == name)
    else fail input.error_at(start, "expected {@keys.map(each => "{each}").join(", ")} or '}'")
  if not @seen.add(key) { fail input.error_at(start, "{name} is set twice") }
  input.need("=")
  key
}

// The value of a key that has no default. Leaving it out is a mistake.
pub fn Block.required<K, T>(self, input: Reader, key: K, take value: T?) -> T {
  value else fail input.error_at(@start, "{@title} has no {key}")
}
