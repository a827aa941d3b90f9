// A person's avatar, with the same initials as they have in the grid.
import avatar
import ../../share/short_names

// Stet's avatar only takes an ordinary space to separate words.
pub view Avatar(name: Str) {
  <avatar.Avatar name={short_names.words_in(name).join(" ")}/>
}
